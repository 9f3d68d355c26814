import ./examples { Recipe, glue, mold, press, sheet_from, shift, small_sheet, weighed }
import ./suspects { line_up }

fn standing_of(cause: Cause, samples: [WeighedSample]) -> Standing {
  rank(line_up(small_sheet()), samples, :frequent).first_where(it => it.suspect.includes(cause))
    else panic("every cause that's tested here is in the line-up")
}

fn leader(samples: [WeighedSample]) -> Cause {
  rank(line_up(small_sheet()), samples, :frequent)[0].suspect.cause
}

test "the leader is what the failed cartons have in common" {
  expect leader([weighed(1, 3), weighed(2, 3), weighed(4, 3), weighed(5, 0)]) == :single(glue("A"))
}

test "a pair of causes leads when no single one fits" {
  met = [weighed(2, 3), weighed(3, 3), weighed(1, 0), weighed(4, 0), weighed(6, 0), weighed(8, 0)]
  expect leader(met + [weighed(1, 0)]) == :together(glue("A"), shift("N"))

  apart = [weighed(5, 3), weighed(6, 3), weighed(8, 3), weighed(7, 0), weighed(2, 0), weighed(4, 0)]
  expect leader(apart + [weighed(5, 3), weighed(8, 3), weighed(1, 0), weighed(7, 0)])
    == :either(glue("B"), press("3"))
}

test "even a huge clean sample leaves a cause in, and a second one clears it" {
  cause = Cause.single(mold("z"))
  once = [weighed(1, 5), weighed(7, 0, of: 999)]
  expect standing_of(cause, once).remains
  expect not standing_of(cause, once + [weighed(8, 0)]).remains
}

test "a cause is cleared by the second failure that it can't explain" {
  cause = Cause.single(glue("B"))
  expect standing_of(cause, [weighed(1, 5)]).remains
  expect not standing_of(cause, [weighed(1, 5), weighed(2, 5)]).remains
}

// Glue A leads with 38 points, and glue B's clean sample takes it from 0 to -35.
test "one clean sample doesn't add to the gap that two unexplained failures have to open" {
  cause = Cause.single(glue("B"))
  samples = [weighed(1, 1), weighed(2, 1), weighed(5, 0)]
  standing = standing_of(cause, samples)
  expect standing.tally == Tally { score: -35, doubt: 35, clean_samples: 1, missed_failures: 2 }
  expect standing.weight * 64 < standing_of(leader(samples), samples).weight
  expect standing.remains
  expect not standing_of(cause, samples + [weighed(6, 0, of: 1)]).remains
}

test "two clean samples don't clear a cause that's less than 64 times behind" {
  cause = Cause.single(glue("B"))
  expect standing_of(cause, [weighed(5, 0, of: 4), weighed(6, 0, of: 4)]).remains
  expect not standing_of(cause, [weighed(5, 0, of: 4), weighed(6, 0, of: 5)]).remains
}

test "a suspect that's ten points behind has half the weight" {
  expect standing_of(:off_sheet, []).weight == 1_000_000_000
  expect standing_of(:single(glue("A")), []).weight == 500_000_000
}

test "every ten points halve a weight, however far behind, and none falls below 1" {
  for points in 0..400 { expect weigh(points + 10) == max(1, weigh(points) / 2) }
  expect [0, 1, 5, 9, 1_000_000].map(weigh)
    == [1_000_000_000, 933_032_991, 707_106_781, 535_886_731, 1]
}

test "a condition's suspicion adds up the suspects that name it" {
  suspects = [
    Suspect { cause: :single(glue("A")) },
    Suspect { cause: :single(glue("C")), lookalikes: [:single(mold("z"))] },
    Suspect {
      cause: :together(glue("A"), shift("N")),
      lookalikes: [:together(glue("A"), mold("y"))],
    },
  ]

  // The weights are 8, 8 and 1.
  chances = suspicions(rank(suspects, [], :frequent))
  seventeenths = [glue("A"), glue("C"), mold("z"), shift("N")].map(it => {
    ((chances.get(it) else 0.0) * 17.0).to_fixed(3)
  })

  expect seventeenths == ["9.000", "8.000", "8.000", "1.000"]
}

test "a clean sample lowers the chance of each recorded cause that touches it" (
  first: Recipe,
  others: [Recipe],
  peeled: [Bool],
  severity: Severity,
) {
  cartons = sheet_from(first, others)
  earlier = List.filled_by(min(peeled.size, 3), at => {
    WeighedSample {
      carton: cartons[at % cartons.size],
      tested: 2,
      peeled: if peeled[at] { 1 } else { 0 },
    }
  })

  suspects = line_up(cartons)
  was = rank(suspects, earlier, severity)
  now = rank(
    suspects,
    earlier + [WeighedSample { carton: cartons[0], tested: 2, peeled: 0 }],
    severity,
  )
  (total_was, total_now) = (F64(total_weight(was)), F64(total_weight(now)))
  weights = Map.of(was, standing => (standing.suspect.cause, standing.weight))
  for standing in now {
    cause = standing.suspect.cause
    if cause is :off_sheet or not cause.touches(cartons[0]) { continue }
    expect F64(standing.weight) / total_now < F64(weights.get(cause) else 0) / total_was
  }
}
