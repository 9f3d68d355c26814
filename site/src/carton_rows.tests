import ./rules/evidence { Sample }
import ./rules/examples { DayOfJanuary, Recipe, sheet_from, with_days }
import ./rules/findings { Survey, assess }
import ./rules/sheet_csv

// Each of these would shift or split a cell if it weren't quoted.
const odd_names: [Str] = ["C", "a,b", `say "x"`, "two\nlines", "é;\tü"]

test "the file reads back as the hold list, and just the held cartons have a reason" (
  first: Recipe,
  others: [Recipe],
  results: [u8],
  days: [DayOfJanuary],
) {
  undated = sheet_from(first, others).map(carton => {
    Carton { ..carton, id: odd_names[(carton.id.to_int() else 0) % odd_names.size] + carton.id }
  })

  cartons = if days.is_empty() { undated } else { with_days(undated, days[0], days[1..]) }

  // The first carton's glue is bad, so that enough samples will release the others.
  samples = results[..min(results.size, 30)].map(at => {
    carton = cartons[Int(at) % cartons.size]
    Sample { carton, tested: 5, peeled: if carton.glue == cartons[0].glue { 3 } else { 0 } }
  })

  investigation = Investigation(1, "Test", cartons, samples)
  survey = Survey(cartons)
  findings = assess(investigation, survey)
  states = carton_states(investigation, findings)
  expect sheet_csv.read(to_csv(hold_rows(states, findings, survey.twins))).cartons == findings.held
  for row in carton_rows(states, findings, survey.twins) {
    if row.status == "held" { expect row.reason != "" } else { expect row.reason == "" }
  }
}

test "the file marks just the values that a spreadsheet would turn into other ones" {
  (value, written) = each(
    ("340123450000000017", "'340123450000000017"),
    ("007", "'007"),
    ("3-4", "'3-4"),
    ("1E5", "'1E5"),
    ("C-101", "C-101"),
    ("12", "12"),
  )
  cartons = [Carton { id: value, glue: value, press: value, mold: value, shift: value }]
  investigation =
    Investigation(1, "Test", cartons, [Sample { carton: cartons[0], tested: 5, peeled: 2 }])
  findings = assess(investigation, Survey(cartons))
  file = to_csv(hold_rows(carton_states(investigation, findings), findings, []))
  expect csv.rows(file, ',')[1]
    == List.filled(5, Text(written)) + ["2 of 5 peeled", "Failed its test"]
}
