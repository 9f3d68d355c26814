import ./rules/evidence { Sample }
import ./rules/examples { Recipe, sheet_from }
import ./rules/findings { assess, survey }
import ./rules/sheet_csv

// Each of these would shift or split a cell if it weren't quoted.
const odd_names: [Str] = ["C", "a,b", `say "x"`, "two\nlines", "é;\tü"]

test "the file reads back as the hold list, and just the held cartons have a reason" (
  first: Recipe,
  others: [Recipe],
  results: [u8],
) {
  cartons = sheet_from(first, others).map(carton => {
    Carton { ..carton, id: odd_names[(carton.id.to_int() else 0) % odd_names.size] + carton.id }
  })

  // The first carton's glue is bad, so that enough samples will release the others.
  samples = results[..min(results.size, 30)].map(at => {
    carton = cartons[Int(at) % cartons.size]
    Sample { carton, tested: 5, peeled: if carton.glue == cartons[0].glue { 3 } else { 0 } }
  })

  investigation = Investigation(1, "Test", cartons, samples)
  sheet = survey(cartons)
  findings = assess(investigation, sheet)
  states = carton_states(investigation, findings)
  expect sheet_csv.read(to_csv(hold_rows(states, findings, sheet.twins))).cartons == findings.held
  for row in carton_rows(states, findings, sheet.twins) {
    if row.status == "held" { expect row.reason != "" } else { expect row.reason == "" }
  }
}
