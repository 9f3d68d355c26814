import test_tabs { BrowserTab, css, open_tab, wait }
import ../steps {
  answer, asked_carton, bar_width, open_case, open_sheet, open_three_cartons, text_of,
}

with test_tabs

test "the question is about a carton where the companions came apart, and says so" {
  tab = open_case("The usual companions")
  expect text_of(tab, ".carton dd") == "C-115 | G-212 | 3 | M4 | Day"
  expect text_of(tab, ".reason")
    == "Glue G-212 and Press 2 went together in 10 of their 14 cartons. Here they came apart: this one had Press 3 instead."
}

test "the suspects' chances and the stakes are as worked out by hand" {
  tab = open_three_cartons()
  expect text_of(tab, ".suspects .cause")
    == "Glue A | Press 2 | Mold x / Shift D | Something not on the sheet | Glue A with Press 2"
  expect text_of(tab, ".suspects .chance") == "26% | 26% | 26% | 17% | 3%"
  expect text_of(tab, ".inseparable") == "Mold x and Shift D are inseparable."
  expect tab.count(css(".lookalikes")) == 0
  expect text_of(tab, ".others span") == "3 more, with <1% in all"
  expect text_of(tab, ".carton dd") == "1 | A | 1 | x | D"
  expect text_of(tab, ".stakes .cause") == "Glue A | Press 2"
  expect text_of(tab, ".odds") == "Chance that this carton is affected: 59%"
  expect bar_width(tab, ".balance span") == "59"
  expect bar_width(tab, ".suspects li:nth-child(4) .meter span") == "17"
  tab.click("Show more")
  expect tab.count(css(".suspects li")) == 8
}

test "a suspect is listed with the other causes that touch its very cartons" {
  tab = open_sheet(["A1xD", "B1yN", "C2zD", "C2zN", "D3xN"], [(1, 2), (2, 2), (3, 0)])
  expect text_of(tab, ".suspects li:first-child .cause") == "Press 1"
  expect text_of(tab, ".suspects li:first-child .lookalikes")
    == "Inseparable from: Glue A and, separately, Glue B / Mold y."
}

test "one clean sample lowers a suspect without clearing it" {
  tab = open_three_cartons()
  answer(tab, 0)
  expect text_of(tab, ".suspects .cause")
    .starts_with("Press 2 | Something not on the sheet | Glue A with Press 2 | Glue A |")
  expect text_of(tab, ".suspects .chance") == "56% | 26% | 7% | 5% | 5%"
  expect text_of(tab, ".totals dd") == "2 | 8 of 8 | 3 of 3"
  expect asked_carton(tab) == "3" and tab.is_focused(css("#question"))
  tab.click("Show more")
  expect tab.texts(css(".suspects .record"))[3..6]
    == ["1 clean sample against it.", "1 clean sample against it.", "Can't explain 1 failure."]
}

test "nothing is recorded until a result is chosen, even by a double click" {
  tab = open_three_cartons()
  expect tab.is_disabled("Record")
  tab.click("Pair 2 peeled")
  tab.click("Pair 2 peeled")
  expect tab.is_disabled("Record")
  tab.click("None peeled")
  tab.double_click("Record: none of 5 peeled")
  expect tab.texts(css(".totals dd"))[0] == "2" and tab.is_disabled("Record")
}

test "the button says what will be recorded, from one pair to twelve" {
  tab = open_three_cartons()
  tab.click("None peeled")
  for pair in [1, 5] { tab.click("Pair {pair} peeled") }
  expect text_of(tab, ".submit") == "Record: 2 of 5 peeled"
  for _ in 0..4 { tab.click("One pair fewer") }
  expect text_of(tab, ".submit") == "Record: 1 of 1 peeled" and tab.is_disabled("One pair fewer")
  for _ in 0..11 { tab.click("One pair more") }
  tab.click("None peeled")
  expect text_of(tab, ".submit") == "Record: none of 12 peeled" and tab.is_disabled("One pair more")
}

test "skipping a carton asks for another, and drops its half-filled marks" {
  tab = open_three_cartons()
  tab.click("Pair 1 peeled")
  tab.click("I can't get this carton")
  expect asked_carton(tab) == "3" and tab.is_disabled("Record")
}

test "her marks survive a change to the share of pairs that she expects to peel" {
  tab = open_three_cartons()
  for pair in [1, 2] { tab.click("Pair {pair} peeled") }
  tab.type(css(".severity select"), "about 70% of pairs to peel")
  expect asked_carton(tab) == "1" and text_of(tab, ".submit") == "Record: 2 of 5 peeled"
}

type Aside = expect_rare | expect_severe | remove_sample | bring_back | record_in_another_tab
type Work = mark | mark_clean | add_pair

fn bench_of(tab: BrowserTab) -> Text {
  "{asked_carton(tab)}, {text_of(tab, "output")}, {text_of(tab, ".submit")}"
}

test "once she has begun on a carton, nothing that's done away from the bench changes it" {
  (work, aside) = (each(Work.all), each(Aside.all))
  tab = open_sheet(["A1xD", "A2xD", "B2xD", "B1yN"], [(2, 2)])
  tab.click("I can't get this carton")
  tab.click(match work {
    :mark => "Pair 4 peeled"
    :mark_clean => "None peeled"
    :add_pair => "One pair more"
  })

  begun = bench_of(tab)
  match aside {
    :expect_rare => tab.type(css(".severity select"), "about 20% of pairs to peel")
    :expect_severe => tab.type(css(".severity select"), "about 70% of pairs to peel")
    :remove_sample => tab.click("Remove sample 1")
    :bring_back => tab.click(css(".skipped button"))
    :record_in_another_tab => answer(open_tab("/"), 0)
  }

  expect bench_of(tab) == begun
}

test "a carton that's asked for again starts with an empty bench" {
  tab = open_sheet(["A1xD", "B1xD"], [(1, 2)])
  tab.click("I can't get this carton")
  answer(tab, 1)
  expect text_of(tab, "#question h2") == "Test a few more pairs from carton 1"
  expect tab.is_disabled("Record")
}

test "the practice bench marks the pairs, and leaves her to record them" {
  tab = open_case("The usual companions")
  tab.double_click("Flex them for me")
  expect tab.is_disabled("None peeled")
  wait(2s)
  expect text_of(tab, ".submit").starts_with("Record: ") and tab.texts(css(".totals dd"))[0] == "2"
  tab.click(css(".submit"))
  expect tab.texts(css(".totals dd"))[0] == "3" and tab.is_visible("Flex them for me")
}

test "skipping a carton while it's being flexed marks nothing on the next one" {
  tab = open_case("The usual companions")
  tab.click("Flex them for me")
  wait(500ms)
  tab.click("I can't get this carton")
  wait(2s)
  expect tab.count(css("form [aria-pressed=true]")) == 0 and tab.is_visible("Flex them for me")
}

test "two tabs add to the same investigation" {
  first = open_three_cartons()
  second = open_tab("/")
  second.click("Pair 1 peeled")
  answer(first, 0)
  expect asked_carton(first) == "3" and asked_carton(second) == "1"
  second.click("Record: 1 of 5 peeled")
  expect text_of(first, ".samples li") == "2 2 of 5 peeled | 1 none of 5 peeled | 1 1 of 5 peeled"
  expect asked_carton(second) == asked_carton(first) and second.is_disabled("Record")
}

test "a tab follows another to a new sheet, and leaves its begun carton behind" {
  first = open_three_cartons()
  first.click("Pair 1 peeled")
  second = open_tab("/")
  for button in ["Start page", "The usual companions", "Replace it"] { second.click(button) }
  expect asked_carton(first) == "C-115" and first.is_visible("Flex them for me")
  expect first.count(css(".column")) == 48
}

test "once few suspects remain, the nearest that were cleared are listed with the reason" {
  tab = open_sheet(["A1xD", "B1xD", "B1xD"], [(1, 2), (2, 0), (3, 0)])
  expect text_of(tab, ".cleared .cause") == "Press 1 / Mold x / Shift D | Glue B"
  expect text_of(tab, ".cleared small")
    == "2 clean samples against it. | 2 clean samples against it, and can't explain 1 failure."
}

// Glue A has odds of 1, against 0.15 off the sheet and 0.09 in every carton, which is 80%.
test "once a suspect leads, the question says what it expects of the carton" {
  tab = open_sheet(["A1xD", "B1xD", "A1xD"], [(1, 2), (1, 2), (2, 0)])
  expect asked_carton(tab) == "3"
  expect text_of(tab, ".reason").starts_with("The leading suspect says that this carton is bad")
  tab.click("I can't get this carton")
  expect asked_carton(tab) == "2"
  expect text_of(tab, ".reason").starts_with("The leading suspect says that this carton is fine")
}
