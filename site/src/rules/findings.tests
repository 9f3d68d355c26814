import json
import ./evidence { PairCount, Sample, Severity }
import ./examples { Recipe, glue, press, sample, sheet_from, sheet_of, small_sheet }
import ./sheet_csv
import ./interviews { drawn_samples, findings_of, investigation_of, play, steady_sample }

fn with_samples(samples: [Sample]) -> Investigation { investigation_of(small_sheet(), samples) }

// Answers each question truthfully, for a plant where glue A is bad.
fn finish(edit investigation: Investigation) -> Findings {
  survey = Survey(investigation.cartons)
  play(edit investigation, survey, carton => steady_sample(carton, carton.glue == "A", 3))
}

test "an interview settles on the cause, and holds just its cartons" {
  var investigation = with_samples([sample(1, 3)])
  expect findings_of(investigation).stage == :searching
  findings = finish(edit investigation)
  expect findings.stage == :settled
  expect findings.leader().suspect.cause == :single(glue("A"))
  expect findings.held.map(carton => carton.id) == ["1", "2", "3", "4"]
}

test "without the one carton that separates two suspects, both remain and it's still held" {
  var investigation = with_samples([sample(1, 3)])
  investigation.set_reachable(small_sheet()[3], false)
  findings = finish(edit investigation)
  expect findings.stage == :stuck
  expect findings.held.map(carton => carton.id) == ["1", "2", "3", "4"]
  investigation.set_reachable(small_sheet()[3], true)
  expect findings_of(investigation).next?.id == "4"
}

test "a cleared suspect keeps its share of the chances" {
  var investigation = with_samples([sample(1, 3)])
  findings = finish(edit investigation)
  everyone = findings.remaining + findings.cleared
  expect (everyone.sum(it => findings.chance(it.weight)) - 1.0).abs() < 1e-9
  for condition in conditions_of(small_sheet()) {
    naming = everyone.filter(it => it.suspect.conditions().has(condition))
    chance = findings.suspicions.get(condition) else panic("every condition is suspected")
    expect (chance - findings.chance(naming.sum(it => Int(it.weight)))).abs() < 1e-9
  }
}

test "a suspect's conditions are shared from a chance of exactly 5%" {
  survey = Survey(sheet_of(["A1xD", "A1yN", "B1xN", "B1yD", "C2xD", "C3yN", "D2xN", "D3yD"]))
  findings = assess(investigation_of(survey.cartons, []), survey)
  standing = findings.standing_of(:single(press("1")))
  shared = [0, 1].map(extra => {
    Findings {
      ..findings,
      remaining: [standing],
      total_weight: standing.weight * 20 + extra,
    }.shared(survey)
  })

  expect shared[0].has(press("1")) and shared[0].has(glue("A")) and shared[0].has(glue("B"))
  expect not shared[1].has(press("1")) and not shared[1].has(glue("A"))
}

test "clean samples alone support no explanation" {
  expect findings_of(with_samples([sample(1, 0), sample(5, 0)])).stage
    == :nothing_to_explain(:nothing_peeled)
}

test "a sheet of one carton has nothing to ask, and holds it" {
  findings = findings_of(investigation_of(sheet_of(["A1xD"]), [sample(1, 1)]))
  expect findings.next is none and findings.held.size == 1
  expect findings.leader().suspect.cause == :single(glue("A"))
}

test "a saved investigation reads back, unless a sample is from another sheet" {
  investigation = with_samples([sample(8, 3)])
  saved = json.encode(investigation)
  expect json.try_decode<Investigation>(saved) == investigation
  expect json.try_decode<Investigation>(saved.replace(`"carton":{"id":"8"`, `"carton":{"id":"9"`))
    is none
}

// It's written out, so that it stays just as an earlier page saved it.
const earlier_save = `{"id":1,"title":"Week 9","cartons":[{"id":"1","glue":"A","press":"1","mold":"x","shift":"D"}],"samples":[],"planted":"unrecorded","out_of_reach":[],"severity":"frequent"}`

test "something off the sheet is saved as it always was" {
  investigation = Investigation(1, "Week 9", sheet_of(["A1xD"]), [], planted: :off_sheet)
  expect json.encode(investigation) == earlier_save
  expect json.try_decode<Investigation>(earlier_save) == investigation
}

test "the hold list covers every cause of every remaining suspect" (
  first: Recipe,
  others: [Recipe],
  results: [(u8, Bool)],
) {
  cartons = sheet_from(first, others)
  samples = drawn_samples(cartons, results)
  findings = findings_of(investigation_of(cartons, samples))
  var expected = Set.of(samples.filter(it => it.peeled > 0).map(it => it.carton.id))
  for standing in findings.remaining {
    for cause in [standing.suspect.cause] + standing.suspect.lookalikes {
      for carton in cartons {
        if cause.touches(carton) { _ = expected.add(carton.id) }
      }
    }
  }

  expect findings.held.map(carton => carton.id).sorted() == expected.keys().sorted()
}

type LargeCount = PairCount where it >= 20

test "traces change nothing but which cartons failed, and those are held" (
  first: Recipe,
  others: [Recipe],
  results: [(u8, Bool)],
  traces: [(u8, u8, LargeCount, u8)],
  severity: Severity,
) {
  cartons = sheet_from(first, others)
  var investigation = investigation_of(cartons, drawn_samples(cartons, results), severity: severity)
  was = findings_of(investigation)
  var traced = List<Carton>()
  for (place, at, tested, pick) in traces {
    carton = cartons[Int(at) % cartons.size]
    investigation.insert(place, Sample { carton, tested, peeled: 1 + Int(pick) % (tested / 20) })
    traced.push(carton)
  }

  now = findings_of(investigation)
  expect now == Findings {
    ..was,
    held: cartons.filter(carton => was.held.has(carton) or traced.has(carton)),
    failed: cartons.filter(carton => was.failed.has(carton) or traced.has(carton)),
    stage: if was.failed.is_empty() and not traced.is_empty() {
      :nothing_to_explain(:only_traces)
    } else {
      was.stage
    },
  }
}

// It starts from the cells, so that it covers how returns are read as well as how they're weighed.
test "a sheet's returns change nothing but which cartons failed, and those are held" (
  first: Recipe,
  others: [Recipe],
  results: [(u8, Bool)],
  returns: [PairCount?],
  severity: Severity,
) {
  cartons = sheet_from(first, others)
  var cells = "carton,glue,press,mold,shift,peeled{each("", ",tested")}", returned = List<Carton>()
  for at, it in cartons {
    cells.add("\n{it.id},{it.glue},{it.press},{it.mold},{it.shift},")
    if returns.get(at) is some(some(pairs)) {
      cells.add("{pairs}")
      returned.push(it)
    }
  }

  var investigation = investigation_of(cartons, drawn_samples(cartons, results), severity: severity)
  was = findings_of(investigation)
  for at, sample in sheet_csv.read(cells).samples { investigation.insert(2 * at, sample) }
  now = findings_of(investigation)
  expect now.remaining == was.remaining and now.cleared == was.cleared
  expect now.total_weight == was.total_weight and now.suspicions == was.suspicions
  expect now.next == was.next
  has_only_returns = was.failed.is_empty() and not returned.is_empty()
  expect now.stage == if has_only_returns { :nothing_to_explain(:only_returns) } else { was.stage }
  expect now.held == cartons.filter(carton => was.held.has(carton) or returned.has(carton))
  expect now.failed == cartons.filter(carton => was.failed.has(carton) or returned.has(carton))
}

test "traces don't use up the three samples that a carton can give" {
  var investigation = with_samples([sample(1, 3)])
  investigation.set_reachable(small_sheet()[3], false)
  _ = finish(edit investigation)
  investigation.set_reachable(small_sheet()[3], true)
  for _ in 0..3 { investigation.record(sample(4, 1, of: 20)) }
  expect findings_of(investigation).next?.id == "4"
}

test "a fault in every carton is as likely as any narrower one, until a sample outside that is clean" (
  first: Recipe,
  others: [Recipe],
  results: [(u8, Bool)],
  severity: Severity,
) {
  cartons = sheet_from(first, others)
  samples = drawn_samples(cartons, results)
  findings = findings_of(investigation_of(cartons, samples, severity: severity))
  recorded =
    (findings.remaining + findings.cleared).filter(it => it.suspect.cause is not :off_sheet)
  widest = recorded.filter(it => cartons.all(carton => it.suspect.cause.touches(carton)))
  expect widest.size == 1
  for standing in recorded {
    if samples.all(it => it.peeled > 0 or standing.suspect.cause.touches(it.carton)) {
      expect findings.chance(widest[0].weight) >= findings.chance(standing.weight)
    }
  }
}

test "the carton where glue A and press 1 came apart wins over a slightly more even split" {
  samples = [sample(3, 3), sample(8, 3)]
  findings = findings_of(with_samples(samples))
  expect choose(small_sheet(), findings.remaining, weighed_only(samples), [])?.id == "1"
  expect findings.next?.id == "4"
}
