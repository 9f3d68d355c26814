import test_tabs { css }
import ../steps { answer, asked_carton, open_case, open_sheet, text_of }

with test_tabs

test "a carton can be found on the sheet and tested, and the sheet then has its result" {
  tab = open_case("The usual companions")
  tab.click("Sheet")
  tab.type(css("input[type=search]"), "C-148")
  tab.click("Test C-148")
  expect asked_carton(tab) == "C-148" and tab.is_focused(css("#question"))
  answer(tab, 0)
  tab.click("Sheet")
  tab.type(css("input[type=search]"), "C-148")
  expect text_of(tab, "tbody td")
    == "C-148 | G-214 | 4 | M5 | Night | none of 5 peeled | held | Test"
}

test "the sheet says which cartons are held" {
  results = List.filled_by(9, at => (at % 3 + 1, if at % 3 == 1 { 3 } else { 0 }))
  tab = open_sheet(["B1xD", "A1xD", "B1xD", "A1xD"], results)
  tab.click("Sheet")
  expect text_of(tab, "td .badge") == "released | held | released | held"
}
