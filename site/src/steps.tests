// Things that the page tests do again and again.
import json
import test_tabs { BrowserTab, css, open_blank_tab, open_tab, wait }
import ./rules/evidence { Sample }
import ./rules/examples { sheet_of }
import ./rules/investigation { Investigation }
import ./rules/practice
import ./rules/sheet { Carton }
import ./rules/suspects { Cause }

// Opens a sheet as if it had been saved. Each result is a carton's number, and how many of five
// pairs peeled.
pub fn open_sheet(rows: [Str], results: [(Int, Int)], planted: Cause? = none) -> BrowserTab {
  cartons = sheet_of(rows)
  samples =
    results.map(((number, peeled)) => Sample { carton: cartons[number - 1], tested: 5, peeled })
  open_saved(Investigation(1, "Week 12", cartons, samples, planted: planted))
}

pub fn open_saved(investigation: Investigation) -> BrowserTab {
  tab = open_blank_tab()
  tab.store(:local, "investigation", `{"current":` + json.encode(investigation) + "}")
  tab.visit("/")
  tab
}

// A sheet's cells, which have room for one sample from each carton.
pub fn cells_of(cartons: [Carton], samples: [Sample] = []) -> Text {
  rows = cartons.map(it => {
    result = samples
      .first_where(sample => sample.carton == it)
      .map(sample => "{sample.tested.map(pairs => "{pairs}") else ""},{sample.peeled}")
    date = it.date.map(date => ",{date}") else ""
    "{it.id},{it.glue},{it.press},{it.mold},{it.shift},{result else ","}{date}"
  })

  date_heading = if cartons[0].date is none { "" } else { ",date" }
  "carton,glue,press,mold,shift,tested,peeled{date_heading}\n{rows.join("\n")}"
}

// Opens a sheet as her own.
pub fn open_pasted(cartons: [Carton], samples: [Sample]) -> BrowserTab {
  tab = open_tab("/")
  tab.paste(css("textarea"), cells_of(cartons, samples))
  tab.click("Start the interview")
  tab
}

// This is small enough to work out by hand. After carton 2's failure, the suspects' odds are:
//   glue A 1, press 2 1, mold x / shift D 1, off the sheet 0.66, glue A with press 2 0.125,
//   glue B 0.008, press 1 0.008, and either of those two 0.0005, which add up to 3.80.
pub fn open_three_cartons() -> BrowserTab { open_sheet(["A1xD", "A2xD", "B2xD"], [(2, 2)]) }

pub fn open_case(title: Str) -> BrowserTab {
  tab = open_tab("/")
  tab.click(title)
  tab
}

pub fn text_of(tab: BrowserTab, selector: Str) -> Text { tab.texts(css(selector)).join(" | ") }

pub fn asked_carton(tab: BrowserTab) -> Text { text_of(tab, ".carton .id dd") }

pub fn answer(tab: BrowserTab, peeled: Int) {
  if peeled == 0 { tab.click("None peeled") }
  for pair in 1..=peeled { tab.click("Pair {pair} peeled") }
  tab.click(css(".submit"))
}

// Answers as if the example sheet's glue G-212 were bad. It returns each carton that was asked for,
// with the chances that were showing.
pub fn answer_for_bad_glue(tab: BrowserTab) -> List<Text> {
  var questions = List<Text>()
  while asked_carton(tab) != "" {
    questions.push("{asked_carton(tab)}: {text_of(tab, ".suspects li, .chances b")}")
    answer(tab, if bad_glue_ids().has(asked_carton(tab)) { 2 } else { 0 })
  }

  questions
}

// Answers 2 pairs for each of the dated example's cartons that the cause touches, and none for any
// other, until the interview ends. It returns how many questions that took.
pub fn play_dated(tab: BrowserTab, cause: Cause) -> Int {
  play(tab, practice.dated_cartons(), cause)
}

// The same, for any cartons.
pub fn play(tab: BrowserTab, cartons: [Carton], cause: Cause) -> Int {
  bad = cartons.filter(carton => cause.touches(carton)).map(carton => carton.id)
  var questions = 0
  while asked_carton(tab) != "" {
    answer(tab, if bad.has(asked_carton(tab)) { 2 } else { 0 })
    questions += 1
  }

  questions
}

pub fn bad_glue_ids() -> List<Text> {
  practice.cartons().filter(carton => carton.glue == "G-212").map(carton => carton.id)
}

pub fn play_to_the_end(tab: BrowserTab) {
  while tab.is_visible("Flex them for me") {
    tab.click("Flex them for me")
    wait(2s)
    tab.click(css(".submit"))
  }
}

// The width that a bar is given, to the nearest percent.
pub fn bar_width(tab: BrowserTab, selector: Str) -> Text {
  style = tab.attribute(css(selector), "style") else panic("a bar has a style")
  number = style.replace("width:", "").replace("%", "").replace(";", "")
  (number.trim().to_float() else panic("its style is just a width")).to_fixed(0)
}
