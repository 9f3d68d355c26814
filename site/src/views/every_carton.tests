// What the page makes of a fault that's in every carton.
import test_tabs { css }
import ../rules/examples { one_glue_sheet }
import ../rules/practice
import ../steps { answer, asked_carton, open_cartons, open_sheet, play, text_of }

with test_tabs

const warning = "This sheet can't tell it from anything else that all the cartons shared, such as the soles' supplier."

// They're all from presses 1 and 2, so they say nothing of the other 24 cartons.
fn thirteen_results() -> List<(Int, Int)> {
  failed = [102, 105, 106, 109, 110, 113, 114, 118, 121, 133, 138]
  failed.map(number => (number, 2)) + [(101, 0), (117, 0)]
}

fn ids_from(presses: [Str]) -> List<Text> {
  one_glue_sheet().filter(carton => presses.has(carton.press)).map(carton => carton.id)
}

test "a glue that every carton had leads two presses that fit no better" {
  tab = open_cartons(one_glue_sheet(), thirteen_results())
  expect text_of(tab, ".totals dd") == "13 | 2 of 98 | 48 of 48"
  expect text_of(tab, ".suspects .cause") == "Glue G-211 | Press 1 and, separately, Press 2"
  expect text_of(tab, ".suspects .chance") == "94% | 6%"
  expect asked_carton(tab) == "C-103"
}

test "it takes clean samples from the other presses to get their cartons off hold" {
  tab = open_cartons(one_glue_sheet(), thirteen_results())
  answer(tab, 0)
  expect text_of(tab, ".suspects .cause") == "Glue G-211 | Press 1 and, separately, Press 2"
  expect text_of(tab, ".suspects .chance") == "58% | 41%" and asked_carton(tab) == "C-104"
  answer(tab, 0)
  expect text_of(tab, ".suspects .cause") == "Press 1 and, separately, Press 2 | Glue G-211"
  expect text_of(tab, ".suspects .chance") == "88% | 11%" and asked_carton(tab) == "C-107"
  expect text_of(tab, ".totals dd") == "15 | 2 of 98 | 48 of 48"
  answer(tab, 0)
  expect text_of(tab, ".suspects .cause") == "Press 1 and, separately, Press 2"
  tab.click("See the hold list")
  expect tab.texts(css("td.carton-id")) == ids_from(["1", "2"])
}

test "one bad press is still found on a sheet with one glue" {
  tab = open_cartons(one_glue_sheet(), [(106, 2)])
  _ = play(tab, ids_from(["2"]))
  expect text_of(tab, ".verdict h2") == "Press 2" and text_of(tab, ".stamp") == "Hold 12 of 48"
  expect tab.count(css(".caveat, .all-held")) == 0
  tab.click("See the hold list")
  expect tab.texts(css("td.carton-id")) == ids_from(["2"])
}

test "a fault in every carton is a suspect even if they share nothing on the sheet" {
  tab = open_cartons(practice.cartons(), thirteen_results())
  expect text_of(tab, ".totals dd") == "13 | 3 of 191 | 48 of 48"
  expect text_of(tab, ".suspects li:first-child .cause") == "Something in every carton"
  expect text_of(tab, ".suspects li:first-child .chance") == "89%"
}

test "two samples that happen to be clean release nothing" {
  tab = open_cartons(each(one_glue_sheet(), practice.cartons()), [(106, 2)])
  var questions = 0
  while asked_carton(tab) != "" {
    questions += 1
    answer(tab, if questions is 5 | 10 { 0 } else { 2 })
  }

  expect text_of(tab, ".stamp") == "Hold 48 of 48"
}

test "if every carton has peeled, the glue that they all had is the explanation" {
  tab = open_cartons(one_glue_sheet(), List.filled_by(48, at => (101 + at, 3)))
  expect text_of(tab, ".verdict h2") == "Glue G-211" and asked_carton(tab) == ""
  expect text_of(tab, ".suspects .cause") == "Glue G-211 | Something not on the sheet"
  expect text_of(tab, ".suspects .chance") == ">99% | <1%"
  expect text_of(tab, ".stamp") == "Hold 48 of 48"
  expect not tab.screen().contains("No condition")
  expect text_of(tab, ".summary") == "Its chance is >99%. 1 other suspect remains."
  expect text_of(tab, ".all-held")
    == "Both Glue G-211 and Something not on the sheet hold every carton, so there's nothing more to ask."
  expect text_of(tab, ".caveat") == warning
  expect text_of(tab, ".contrast dt") == "In the 48 cartons that it touches"
  expect text_of(tab, ".figure") == "144 of 240 peeled"
}

test "a report that's read midway has the warning too" {
  tab = open_cartons(one_glue_sheet(), thirteen_results())
  tab.click("Report")
  expect text_of(tab, ".caveat") == warning and tab.count(css(".all-held")) == 0
}

test "a sheet of one carton blames all that it had, and asks nothing" {
  tab = open_sheet(["A1xD"], [(1, 2)])
  expect text_of(tab, ".verdict h2") == "Glue A / Press 1 / Mold x / Shift D"
  expect text_of(tab, ".summary") == "Its chance is 60%. 1 other suspect remains."
  expect asked_carton(tab) == "" and text_of(tab, ".stamp") == "Hold 1 of 1"
  expect text_of(tab, ".inseparable")
    == "Glue A and Press 1 and Mold x and Shift D are inseparable."
  expect tab.count(css(".lookalikes")) == 0
}

test "the last two suspects also end the interview if the one off the sheet leads" {
  results: List<(Int, Int)> = [(1, 2), (2, 0)]
  tab = open_sheet(["A1xD", "A1xD"], results[each(0, 1)..])
  expect text_of(tab, ".all-held")
    .starts_with("Both Something not on the sheet and Glue A / Press 1 / Mold x / Shift D hold")
  expect asked_carton(tab) == "" and not tab.screen().contains(warning)
}
