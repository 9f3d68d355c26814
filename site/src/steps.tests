// Things that the page tests do again and again.
import json
import test_tabs { BrowserTab, css, open_blank_tab, open_tab, wait }
import ./rules/evidence { Sample }
import ./rules/examples { sample_from, sheet_of }
import ./rules/investigation { Investigation }
import ./rules/practice
import ./rules/sheet { Carton }
import ./rules/suspects { Cause }

// Opens a sheet as if it had been saved. Each result is the number in a carton's name, and how many
// of five pairs peeled.
pub fn open_cartons(
  cartons: [Carton],
  results: [(Int, Int)],
  planted: Cause? = none,
) -> BrowserTab {
  samples = results.map(((number, peeled)) => sample_from(cartons, number, peeled))
  open_saved(Investigation(1, "Week 12", cartons, samples, planted: planted))
}

// The same, for rows as `sheet_of` takes them.
pub fn open_sheet(rows: [Str], results: [(Int, Int)], planted: Cause? = none) -> BrowserTab {
  open_cartons(sheet_of(rows), results, planted: planted)
}

pub fn open_saved(investigation: Investigation) -> BrowserTab {
  open_stored(`{"current":` + json.encode(investigation) + "}")
}

pub fn open_stored(save: Str) -> BrowserTab {
  tab = open_blank_tab()
  tab.store(:local, "investigation", save)
  tab.visit("/")
  tab
}

// A sheet's cells, which have room for one sample from each carton.
pub fn cells_of(cartons: [Carton], samples: [Sample] = []) -> Text {
  rows = cartons.map(it => {
    result = samples
      .first_where(sample => sample.carton == it)
      .map(sample => "{sample.tested.map(pairs => "{pairs}") else ""},{sample.peeled}")
    date = it.date.map(date => ",{date}") else ""
    "{it.id},{it.glue},{it.press},{it.mold},{it.shift},{result else ","}{date}"
  })

  date_heading = if cartons[0].date is none { "" } else { ",date" }
  "carton,glue,press,mold,shift,tested,peeled{date_heading}\n{rows.join("\n")}"
}

// Pastes cells into the start page, without starting on them.
pub fn paste_cells(cells: Str) -> BrowserTab {
  tab = open_tab("/")
  tab.paste(css("textarea"), cells)
  tab
}

// Opens cells as her own sheet.
pub fn open_cells(cells: Str) -> BrowserTab {
  tab = paste_cells(cells)
  tab.click("Start the interview")
  tab
}

pub fn open_pasted(cartons: [Carton], samples: [Sample]) -> BrowserTab {
  open_cells(cells_of(cartons, samples))
}

// This is small enough to work out by hand. After carton 2's failure, the suspects' odds are:
//   glue A 1, press 2 1, mold x / shift D 1, off the sheet 0.66, glue A with press 2 0.125,
//   glue B 0.008, press 1 0.008, and either of those two 0.0005, which add up to 3.80.
pub fn open_three_cartons() -> BrowserTab { open_sheet(["A1xD", "A2xD", "B2xD"], [(2, 2)]) }

pub fn open_case(title: Str) -> BrowserTab {
  tab = open_tab("/")
  tab.click(title)
  tab
}

pub fn text_of(tab: BrowserTab, selector: Str) -> Text { tab.texts(css(selector)).join(" | ") }

pub fn asked_carton(tab: BrowserTab) -> Text { text_of(tab, ".carton .id dd") }

// The first few suspects with their chances, or all of them if there are fewer.
pub fn leaders(tab: BrowserTab, most: Size) -> List<Text> {
  (names, chances) = (tab.texts(css(".suspects .cause")), tab.texts(css(".suspects .chance")))
  List.filled_by(min(most, names.size), at => "{names[at]}: {chances[at]}")
}

pub fn answer(tab: BrowserTab, peeled: Int) {
  if peeled == 0 { tab.click("None peeled") }
  for pair in 1..=peeled { tab.click("Pair {pair} peeled") }
  tab.click(css(".submit"))
}

// `chances` has the list of suspects and the chart's figures, as they showed while it was asked.
pub data Question { carton: Text, chances: Text }

// Answers 2 pairs for each of the bad cartons, and none for any other, until the interview ends.
pub fn play(tab: BrowserTab, bad_ids: [Text]) -> List<Question> {
  var questions = List<Question>()
  loop {
    carton = asked_carton(tab)
    if carton == "" { return questions }
    questions.push(Question { carton, chances: text_of(tab, ".suspects li, .chances b") })
    answer(tab, if bad_ids.has(carton) { 2 } else { 0 })
  }
}

pub fn ids_touched(cause: Cause, cartons: [Carton]) -> List<Text> {
  cartons.filter(carton => cause.touches(carton)).map(carton => carton.id)
}

pub fn bad_glue_ids() -> List<Text> {
  practice.cartons().filter(carton => carton.glue == "G-212").map(carton => carton.id)
}

// Lets the practice bench answer every question.
pub fn play_to_the_end(tab: BrowserTab) {
  while tab.is_visible("Flex them for me") {
    tab.click("Flex them for me")
    wait(2s)
    tab.click(css(".submit"))
  }
}

pub const confirm_adding = "Add to the sheet"

pub fn begin_adding(tab: BrowserTab) {
  tab.click("Sheet")
  tab.click("Add cartons")
}

// Pastes cells into "Add cartons", without adding them.
pub fn offer_cartons(tab: BrowserTab, cells: Str) {
  begin_adding(tab)
  expect tab.is_focused(css("textarea"))
  tab.paste(css("textarea"), cells)
}

// Adds the cells that were offered, goes back to the interview, and returns what the page said.
pub fn finish_adding(tab: BrowserTab) -> Text {
  tab.click(confirm_adding)
  said = text_of(tab, ".added")
  tab.click("Interview")
  said
}

pub fn add_cartons(tab: BrowserTab, cells: Str) -> Text {
  offer_cartons(tab, cells)
  finish_adding(tab)
}

// The width that a bar is given, to the nearest percent.
pub fn bar_width(tab: BrowserTab, selector: Str) -> Text {
  style = tab.attribute(css(selector), "style") else panic("a bar has a style")
  number = style.replace("width:", "").replace("%", "").replace(";", "")
  (number.trim().to_float() else panic("its style is just a width")).to_fixed(0)
}
