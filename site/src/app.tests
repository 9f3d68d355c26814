import test_tabs { css, open_tab }

with test_tabs

test "a practice case opens with what its two failed cartons have in common" {
  tab = open_tab("/")
  tab.click("The usual companions")
  expect tab.texts(css(".suspects .cause"))[..2] == ["Glue G-212", "Press 2"]
  expect tab.texts(css(".totals dd"))[2] == "48 of 48"
}

test "an investigation is still open after a reload, and after a look at the start page" {
  tab = open_tab("/")
  tab.click("Never seen apart")
  tab.reload()
  tab.click("Start page")
  tab.click("Carry on")
  expect tab.texts(css("h1")) == ["Never seen apart"]
}
