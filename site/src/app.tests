import test_tabs { css, open_tab }
import ./steps { answer, open_case, text_of }

with test_tabs

test "a practice case opens with what its two failed cartons have in common" {
  tab = open_tab("/")
  tab.click("The usual companions")
  expect tab.texts(css(".suspects .cause"))[..2] == ["Glue G-212", "Press 2"]
  expect tab.texts(css(".totals dd"))[2] == "48 of 48"
}

test "an investigation is still open after a reload, and after a look at the start page" {
  tab = open_tab("/")
  tab.click("Never seen apart")
  tab.reload()
  tab.click("Start page")
  tab.click("Carry on")
  expect tab.texts(css("h1")) == ["Never seen apart"]
}

test "a practice case is introduced until its first sample" {
  tab = open_case("A new mystery")
  expect text_of(tab, ".latest b") == "Customers have sent back pairs from two cartons."
  answer(tab, 1)
  expect text_of(tab, ".latest b").ends_with(": 1 of 5 peeled.")
}

test "every screen fits a phone, and each new question is brought into view" {
  set_time_limit(120s)
  tab = open_tab("/")
  tab.resize(360, 640)
  expect not tab.overflows_horizontally(css("html"))
  tab.click("A bad combination")
  expect tab.bounding_box(css("main")).y == 0.0
  answer(tab, 0)
  expect tab.bounding_box(css("#question h2")).y >= 0.0
  for screen in ["Sheet", "Report", "Interview"] {
    tab.click(screen)
    expect not tab.overflows_horizontally(css("html"))
  }
}

test "random use never breaks the page" {
  set_time_limit(120s)
  tab = open_case("A new mystery")
  expect tab.run_random_steps(150) succeeds
}
