import ./evidence { Severity }
import ./examples { DayOfJanuary, Recipe, sheet_from, spell, with_days }
import ./findings { Findings, Survey, assess }
import ./sheet { conditions_of }
import ./suspects { Cause, line_up }
import ./interviews { drawn_samples, findings_of, investigation_of, steady_sample }

// Every spell that README.md's words allow, each with the cartons that it touches. This tries each
// two days in turn, whether or not anything ran on them.
fn plain_spells(cartons: [Carton]) -> List<(Cause, List<Carton>)> {
  var found = List<(Cause, List<Carton>)>()
  for condition in [none] + conditions_of(cartons).map(it => some(it)) {
    whole = cartons.filter(carton => condition.map(it => carton.has(it)) else true)
    for from in 1..=6 {
      for to in from..=6 {
        touched = whole.filter(carton => from <= (carton.date?.day else 0) <= to)
        if touched.is_empty() or touched == whole { continue }
        days = touched.filter_map(carton => carton.date?.day).sorted()
        named = (spell(condition, days[0], days[days.size - 1]), touched)
        if not found.has(named) { found.push(named) }
      }
    }
  }

  found
}

test "each spell is suspected once, with whatever else touches its cartons, and names it last" (
  first: Recipe,
  others: [Recipe],
  day: DayOfJanuary,
  days: [DayOfJanuary],
) {
  undated = sheet_from(first, others)
  cartons = with_days(undated, day, days)
  (suspects, expected) = (line_up(cartons), plain_spells(cartons))
  causes = suspects.flat_map(it => [it.cause] + it.lookalikes)
  expect causes.count(it => it is :spell(_)) == expected.size
  for (cause, touched) in expected {
    expect cartons.filter(carton => cause.touches(carton)) == touched
    alike =
      suspects[1..].filter(it => cartons.filter(carton => it.cause.touches(carton)) == touched)
    expect alike.size == 1 and alike[0].includes(cause)
  }

  expect suspects.map(it => it.cause).filter(it => it is not :spell(_))
    == line_up(undated).map(it => it.cause)
}

test "a sheet with one date has just the findings that it has with none" (
  first: Recipe,
  others: [Recipe],
  day: DayOfJanuary,
  results: [(u8, Bool)],
  severity: Severity,
) {
  cartons = sheet_from(first, others)
  findings = [cartons, with_days(cartons, day, [])].map(own => {
    samples = drawn_samples(own, results, most: 20, peeled: 2)
    findings_of(investigation_of(own, samples, severity: severity))
  })

  (undated, dated) = (findings[0], findings[1])
  expect dated == Findings {
    ..undated,
    held: with_days(undated.held, day, []),
    failed: with_days(undated.failed, day, []),
    next: undated.next.map(carton => with_days([carton], day, [])[0]),
  }
}

test "a spell's cartons are held at every step of an interview in which one sample misleads" (
  first: Recipe,
  others: [Recipe],
  day: DayOfJanuary,
  days: [DayOfJanuary],
  pick: u16,
  misleading: u8,
  severity: Severity,
) {
  cartons = with_days(sheet_from(first, others), day, days)
  spells = plain_spells(cartons)
  if spells.is_empty() { return }
  (culprit, bad) = spells[Int(pick) % spells.size]
  var investigation = investigation_of(cartons, [], severity: severity)
  survey = Survey(cartons)
  loop {
    findings = assess(investigation, survey)
    expect findings.remaining.any(it => it.suspect.includes(culprit))
    expect bad.all(carton => findings.held.has(carton))
    carton = findings.next else break
    has_peeled = bad.has(carton) != (investigation.samples.size == Int(misleading) % 8)
    investigation.record(steady_sample(carton, has_peeled, 4, of: 10))
  }
}
