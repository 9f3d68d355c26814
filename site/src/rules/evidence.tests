import ./examples { glue, sample, shift, weighed }

test "the points for a pair follow from the share of pairs that peel" {
  for severity in Severity.all {
    rate = F64(severity.percent) / 100.0
    expect (10.0 * (rate / 0.015).log2()).round() == F64(severity.per_peeled)
    expect (10.0 * (0.985 / (1.0 - rate)).log2()).round() == F64(severity.per_sound)
  }
}

// What Bayes' rule alone makes of a sample, in points for its carton being affected.
fn bayes_points(peeled: Int, tested: Int, severity: Severity) -> F64 {
  rate = F64(severity.percent) / 100.0
  10.0
    * (F64(peeled) * (rate / 0.015).log2() + F64(tested - peeled) * ((1.0 - rate) / 0.985).log2())
}

// The points for each pair are rounded, so each may be out by half of one.
test "every sample that the bench can give follows Bayes' rule, within the limits" {
  for severity in Severity.all {
    for tested in 1..=12 {
      for peeled in 0..=tested {
        exact = bayes_points(peeled, tested, severity)
        limited = if peeled == 0 { max(exact, -45.0) } else { exact.clamp(10.0, 70.0) }
        score = tally(:single(glue("A")), [weighed(1, peeled, of: tested)], severity).score
        expect (F64(score) - limited).abs() <= F64(tested) / 2.0
      }
    }
  }
}

test "a trace has some pairs that peeled, but at most 1 in 20" {
  results: List<(Int, PairCount)> = [
    (0, 20), (1, 19), (1, 20), (2, 39), (2, 40), (49, 999), (50, 999),
  ]
  expect results.map(((peeled, tested)) => sample(1, peeled, of: tested).is_trace())
    == [false, false, true, false, true, true, false]
}

test "a sample is weighed, with its own numbers, unless it's a trace or a return" (one: Sample) {
  expect one.weighed().map(it => Sample { carton: it.carton, tested: it.tested, peeled: it.peeled })
    == if one.is_trace() or one.is_return() { none } else { some(one) }
}

test "six pairs in a hundred count for a cause, though Bayes' rule would count them against" {
  severity = each(Severity.all)
  expect bayes_points(6, 100, severity) < -50.0
  expect tally(:single(glue("A")), [weighed(1, 6, of: 100)], severity).score == 10
}

test "a sample counts for more as more of it peels, within limits" {
  results: List<(PairCount, Int)> = [(1, 0), (5, 0), (50, 0), (50, 3), (5, 1), (1, 1), (5, 5)]
  scores = results.map(((tested, peeled)) => {
    tally(:single(glue("A")), [weighed(1, peeled, of: tested)], :frequent).score
  })

  expect scores == [-7, -35, -45, 10, 19, 47, 70]
}

test "a tally counts what spoke against a cause" {
  samples = [weighed(2, 2), weighed(1, 0), weighed(3, 0), weighed(5, 1), weighed(6, 0)]
  expect tally(:single(glue("A")), samples, :frequent)
    == Tally { score: 70 - 35 - 35, doubt: 70, clean_samples: 2, missed_failures: 1 }
  expect tally(:together(glue("A"), shift("N")), samples, :frequent)
    == Tally { score: -30 + 70 - 35, doubt: 35, clean_samples: 1, missed_failures: 1 }
  expect tally(:everywhere, samples, :frequent)
    == Tally { score: 70 + 19 - 105, doubt: 105, clean_samples: 3, missed_failures: 0 }
  expect tally(:off_sheet, samples, :frequent)
    == Tally { score: 10 + 54 + 3 - 15, doubt: 15, clean_samples: 3, missed_failures: 0 }
}
