import test_tabs { css }
import ../rules/evidence { Sample, Severity }
import ../rules/examples { Recipe, press, sheet_from }
import ../rules/suspects { line_up }
import ../steps { open_case, open_saved, open_sheet, play_to_the_end, text_of }

with test_tabs

test "the first case ends by blaming the glue, and not its companion" {
  tab = open_case("The usual companions")
  play_to_the_end(tab)
  expect text_of(tab, ".verdict h2") == "Glue G-212" and text_of(tab, ".stamp") == "Hold 12 of 48"
  expect text_of(tab, ".summary").ends_with("and no other suspect remains.")
  expect text_of(tab, ".reveal")
    == "The cause planted in this practice case was Glue G-212. Your hold list has 12 of its 12 cartons."
  expect tab.count(css(".caveat")) == 0 and tab.is_focused(css("#question"))
}

test "the second case ends with a pair of causes" {
  tab = open_case("A bad combination")
  play_to_the_end(tab)
  expect text_of(tab, ".verdict h2") == "Glue G-214 with Night shift"
  expect text_of(tab, ".stamp") == "Hold 6 of 48"
}

test "the third case ends with two conditions that are reported as inseparable" {
  tab = open_case("Never seen apart")
  expect text_of(tab, ".inseparable") == "Press 4 and Mold M5 are inseparable."
  play_to_the_end(tab)
  expect text_of(tab, ".verdict h2") == "Press 4 / Mold M5"
  expect tab.texts(css(".caveat"))[0].starts_with("Press 4 and Mold M5 are inseparable.")

  // A practice case has nowhere to add a trial run's cartons.
  expect text_of(tab, ".caveat").ends_with("make a trial run that has one without the other.")
}

test "with no carton left to ask for, a tie is called a tie" {
  tab = open_sheet(["A1xD", "A2xD", "B2xD"], [(2, 2)])
  for _ in 0..3 { tab.click("I can't get this carton") }
  expect text_of(tab, ".summary")
    == "Its chance is 26%, level with 2 others. 7 other suspects remain, and no carton is left that could separate them."
  expect text_of(tab, ".contrast dt") == "In the 2 cartons that it touches | In the other 1 carton"
  expect text_of(tab, ".figure") == "2 of 5 peeled | nothing was tested"
  expect (tab.count(css(".dots i")), tab.count(css(".dots .peeled"))) == (5, 2)
}

test "nothing is blamed when nothing has peeled" {
  tab = open_sheet(["A1xD"], [(1, 0)])
  expect text_of(tab, ".verdict h2") == "No explanation is supported"
  expect text_of(tab, ".summary")
    == "No sample has failed, so there's nothing to explain yet. The page assumes that soles are peeling somewhere, and so still holds what its suspects touch."
}

test "failures everywhere point to something in every carton, and hold everything" {
  tab = open_sheet(["A1xD", "B2xN", "C3yD"], List.filled_by(9, at => (at % 3 + 1, 3)))
  expect text_of(tab, ".verdict h2") == "Something in every carton"
  expect text_of(tab, ".caveat").starts_with("This sheet can't tell it from anything else")
  expect text_of(tab, ".stamp") == "Hold 3 of 3"
}

test "scattered failures point off the sheet, and hold everything" {
  results = List.filled_by(9, at => (at % 3 + 1, if at < 3 { 3 } else { 0 }))
  tab = open_sheet(["A1xD", "B2xN", "C3yD"], results)
  expect text_of(tab, ".verdict h2") == "Something not on the sheet"
  expect text_of(tab, ".caveat").starts_with("No condition or pair on the sheet fits")
  expect text_of(tab, ".stamp") == "Hold 3 of 3"
}

// Glue A and glue B each peeled, and nothing speaks against the two as separate faults.
test "something off the sheet doesn't claim the best fit when it leads by its head start" {
  tab = open_sheet(["A1xD", "B2yN", "C3zD", "C3zN", "C1zD", "C2zN"], [(1, 2), (2, 2), (3, 0)])
  tab.click("Report")
  expect text_of(tab, ".verdict h2") == "Something not on the sheet"
  expect text_of(tab, ".caveat")
    == "It leads only because it starts ahead. Glue A / Mold x and, separately, Glue B / Mold y fits the samples at least as well."
}

test "the sheet is never ruled out while a condition or pair on it fits every sample" (
  first: Recipe,
  others: [Recipe],
  pick: u16,
  sampled: [u8],
  severity: Severity,
) {
  set_time_limit(120s)
  cartons = sheet_from(first, others)
  causes = line_up(cartons).map(it => it.cause).filter(it => not it.conditions().is_empty())
  culprit = causes[Int(pick) % causes.size]
  samples = sampled[..min(sampled.size, 5)].map(at => {
    carton = cartons[Int(at) % cartons.size]
    peeled = if culprit.touches(carton) { 1 + Int(at) % 3 } else { 0 }
    Sample { carton, tested: severity.pairs_to_test, peeled }
  })

  // With no carton to ask for, the page opens at its verdict.
  var investigation = Investigation(1, "Week 12", cartons, samples)
  investigation.severity = severity
  for carton in cartons { investigation.set_reachable(carton, false) }
  tab = open_saved(investigation)
  expect tab.count(css(".verdict")) == 1
  expect not text_of(tab, ".caveat").contains("No condition or pair")
}

test "a practice case owns up to the cartons that the hold list missed" {
  results = List.filled_by(12, at => (at % 4 + 1, if at % 4 < 2 { 3 } else { 0 }))
  tab = open_sheet(["A1xD", "A2xD", "B1xD", "B2xD"], results, planted: :single(press("1")))
  expect text_of(tab, ".verdict h2") == "Glue A"
  expect text_of(tab, ".reveal").ends_with("was Press 1. Your hold list has 1 of its 2 cartons.")
}
