import ./evidence { weighed_only }
import ./examples { glue, sample, small_sheet }
import ./ranking { rank }
import ./suspects { Suspect, line_up }

fn held(samples: [Sample]) -> Text {
  suspects = [Suspect { cause: :single(glue("A")) }, Suspect { cause: :single(glue("B")) }]
  hold_list(small_sheet(), samples, rank(suspects, weighed_only(samples), :frequent))
    .map(it => it.id)
    .join("")
}

test "a suspect's cartons are held until it's cleared, even one that tested clean" {
  expect held([]) == "123456"
  expect held([sample(1, 3), sample(5, 0)]) == "123456"
  expect held([sample(1, 3), sample(5, 0), sample(6, 0)]) == "1234"
}

test "a carton that failed is held though no suspect touches it, and though it later passed" {
  expect held([sample(8, 1), sample(8, 0)]) == "1234568"
}

test "before any sample, every carton is held" {
  cartons = small_sheet()
  expect hold_list(cartons, [], rank(line_up(cartons), [], :frequent)) == cartons
}
