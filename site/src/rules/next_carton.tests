import ./examples { glue, mold, press, shift, small_sheet, weighed }
import ./ranking { rank }
import ./suspects { Suspect }

// Suspects that are all as likely as each other.
fn tied(conditions: [Condition]) -> List<Standing> {
  rank(conditions.map(condition => Suspect { cause: :single(condition) }), [], :frequent)
}

fn chosen(
  conditions: [Condition],
  samples: [WeighedSample] = [],
  companions: [Companions] = [],
) -> Text? {
  choose(small_sheet(), tied(conditions), samples, companions).map(carton => carton.id)
}

fn pair(first: Condition, second: Condition) -> Companions {
  Companions { first, second, shared: 3, total: 4 }
}

test "a split adds up the suspects on each side" {
  expect split_by(small_sheet()[3], tied([glue("A"), press("1"), mold("x")]))
    == Split { affected: 3_000_000_000, sound: 6_000_000_000 }
}

test "the one carton that separates two suspects is asked for, up to three times" {
  rivals = [glue("A"), press("1")]
  asked = List.filled_by(4, times => chosen(rivals, samples: List.filled(times, weighed(4, 0))))
  expect asked == [some("4"), some("4"), some("4"), none]
}

test "the most even split wins, and then a carton that hasn't been sampled" {
  // Cartons 1, 3 and 4 each have two of these four.
  rivals = [glue("A"), press("1"), mold("y"), press("3")]
  expect chosen(rivals) == "1"
  expect chosen(rivals, samples: [weighed(1, 0)]) == "3"
}

test "a carton where companions came apart is preferred" {
  rivals = [glue("A"), press("1"), mold("y"), press("3")]
  expect chosen(rivals, companions: [pair(glue("A"), press("1"))]) == "4"
}

test "nothing is asked when one suspect is left" {
  expect chosen([glue("A")]) is none
  expect choose(small_sheet(), rank([Suspect { cause: :off_sheet }], [], :frequent), [], []) is none
}

test "against something off the sheet, a cause is tried on the cartons that it says are bad" {
  samples = [weighed(5, 3), weighed(1, 0)]
  suspects = [Suspect { cause: :off_sheet }, Suspect { cause: :single(glue("B")) }]
  expect choose(small_sheet(), rank(suspects, samples, :frequent), samples, [])?.id == "6"
}

test "companions count only while both are under suspicion" {
  suspicions = Map.of(
    [(glue("A"), 0.5), (press("1"), 0.05), (mold("x"), 0.049), (shift("D"), 0.3)],
    entry => entry,
  )

  all = [pair(glue("A"), press("1")), pair(glue("A"), mold("x")), pair(glue("A"), shift("D"))]
  expect suspected(all, suspicions) == [all[2], all[0]]
}
