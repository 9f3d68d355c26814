// Things that the page tests do again and again.
import json
import test_tabs { BrowserTab, css, open_blank_tab, open_tab, wait }
import ./rules/evidence { Sample }
import ./rules/examples { sheet_of }
import ./rules/investigation { Investigation }
import ./rules/suspects { Cause }

// Opens a sheet as if it had been saved. Each result is a carton's number, and how many of five
// pairs peeled.
pub fn open_sheet(rows: [Str], results: [(Int, Int)], planted: Cause? = none) -> BrowserTab {
  cartons = sheet_of(rows)
  samples =
    results.map(((number, peeled)) => Sample { carton: cartons[number - 1], tested: 5, peeled })
  open_saved(Investigation(1, "Week 12", cartons, samples, planted: planted))
}

pub fn open_saved(investigation: Investigation) -> BrowserTab {
  tab = open_blank_tab()
  tab.store(:local, "investigation", `{"current":` + json.encode(investigation) + "}")
  tab.visit("/")
  tab
}

// This is small enough to work out by hand. After carton 2's failure, the suspects' odds are:
//   glue A 1, press 2 1, mold x / shift D 1, off the sheet 0.66, glue A with press 2 0.125,
//   glue B 0.008, press 1 0.008, and either of those two 0.0005, which add up to 3.80.
pub fn open_three_cartons() -> BrowserTab { open_sheet(["A1xD", "A2xD", "B2xD"], [(2, 2)]) }

pub fn open_case(title: Str) -> BrowserTab {
  tab = open_tab("/")
  tab.click(title)
  tab
}

pub fn text_of(tab: BrowserTab, selector: Str) -> Text { tab.texts(css(selector)).join(" | ") }

pub fn asked_carton(tab: BrowserTab) -> Text { text_of(tab, ".carton .id dd") }

pub fn answer(tab: BrowserTab, peeled: Int) {
  if peeled == 0 { tab.click("None peeled") }
  for pair in 1..=peeled { tab.click("Pair {pair} peeled") }
  tab.click(css(".submit"))
}

pub fn play_to_the_end(tab: BrowserTab) {
  while tab.is_visible("Flex them for me") {
    tab.click("Flex them for me")
    wait(2s)
    tab.click(css(".submit"))
  }
}

// The width that a bar is given, to the nearest percent.
pub fn bar_width(tab: BrowserTab, selector: Str) -> Text {
  style = tab.attribute(css(selector), "style") else panic("a bar has a style")
  number = style.replace("width:", "").replace("%", "").replace(";", "")
  (number.trim().to_float() else panic("its style is just a width")).to_fixed(0)
}
