import ./examples { DayOfJanuary, Recipe, glue, press, sheet_from, sheet_of, spell, with_days }
import ./findings { Survey }
import ./suspects { line_up }
import ./interviews { investigation_of, play, steady_sample }

// Runs a whole interview with a bench that's never wrong, and returns the cartons that are held.
fn held_at_the_end(
  cartons: [Carton],
  culprit: Cause,
  severity: Severity,
  peeled: Int = 2,
) -> List<Carton> {
  var investigation = investigation_of(cartons, [], severity: severity)
  findings = play(edit investigation, Survey(cartons), carton => {
    steady_sample(carton, culprit.touches(carton), peeled, of: severity.pairs_to_test)
  })

  findings.held
}

type Recipes = List<Recipe> where 7 <= it.size <= 11

// This shows that real interviews meet what `every_sound_carton_is_released` requires.
test "a truthful interview holds just the culprit's cartons, however few pairs peel" (
  first: Recipe,
  others: Recipes,
  pick: u16,
  severity: Severity,
  peeled: Bool,
  day: DayOfJanuary,
  days: [DayOfJanuary],
) {
  undated = sheet_from(first, others)
  cartons = each(undated, with_days(undated, day, days))
  causes = line_up(cartons).map(it => it.cause).filter(cause => {
    cause is not :off_sheet and not (cause is :either(_, _) | :spell(_) and severity == :occasional)
  })

  culprit = causes[Int(pick) % causes.size]
  expect held_at_the_end(cartons, culprit, severity, peeled: if peeled { 3 } else { 1 })
    == cartons.filter(carton => culprit.touches(carton))
}

test "a very small sheet can end with a sound carton on hold" {
  cartons = sheet_of(["A1xD", "B1xD"])
  expect held_at_the_end(cartons, :single(glue("A")), :frequent, peeled: 1) == cartons
}

test "where peeling is rare, two separate faults can end with a sound carton on hold" {
  cartons = sheet_of(["A1xD", "A2xD", "A3xD", "B1xD", "C1xD", "A2xD", "B1xD", "B2xD"])
  culprit = Cause.either(glue("A"), press("1"))
  expect held_at_the_end(cartons, culprit, :occasional) == cartons
  expect held_at_the_end(cartons, culprit, :frequent) == cartons[..7]
}

test "where peeling is rare, so can a spell" {
  cartons = with_days(sheet_of(List.filled(8, "A1xD")), 1, [1, 1, 1, 1, 1, 1, 2])
  expect held_at_the_end(cartons, spell(none, 1, 1), :occasional) == cartons
  expect held_at_the_end(cartons, spell(none, 1, 1), :frequent) == cartons[..7]
}
