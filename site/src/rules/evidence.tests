import ./examples { glue, sample, shift }

test "the points for a pair follow from the share of pairs that peel" {
  for severity in Severity.all {
    rate = F64(severity.percent) / 100.0
    expect (10.0 * (rate / 0.015).log2()).round() == F64(severity.per_peeled)
    expect (10.0 * (0.985 / (1.0 - rate)).log2()).round() == F64(severity.per_sound)
  }
}

test "a sample counts for more as more of it peels, within limits" {
  results: List<(PairCount, Int)> = [(1, 0), (5, 0), (50, 0), (50, 1), (5, 1), (1, 1), (5, 5)]
  scores = results.map(((tested, peeled)) => {
    tally(:single(glue("A")), [sample(1, peeled, of: tested)], :frequent).score
  })

  expect scores == [-7, -35, -45, 10, 19, 47, 70]
}

test "a tally counts what spoke against a cause" {
  samples = [sample(2, 2), sample(1, 0), sample(3, 0), sample(5, 1), sample(6, 0)]
  expect tally(:single(glue("A")), samples, :frequent)
    == Tally { score: 70 - 35 - 35, doubt: 70, clean_samples: 2, missed_failures: 1 }
  expect tally(:together(glue("A"), shift("N")), samples, :frequent)
    == Tally { score: -30 + 70 - 35, doubt: 35, clean_samples: 1, missed_failures: 1 }
  expect tally(:everywhere, samples, :frequent)
    == Tally { score: 70 + 19 - 105, doubt: 105, clean_samples: 3, missed_failures: 0 }
  expect tally(:unrecorded, samples, :frequent)
    == Tally { score: 10 + 54 + 3 - 15, doubt: 15, clean_samples: 3, missed_failures: 0 }
}
