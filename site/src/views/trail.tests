import test_tabs { BrowserTab, css }
import ../rules/evidence { Sample, Severity }
import ../rules/examples { Recipe, sheet_from, sheet_of }
import ../rules/findings { Survey, assess }
import ../rules/interviews { drawn_samples, investigation_of }
import ../steps {
  answer, asked_carton, bar_width, open_pasted, open_saved, open_sheet, open_three_cartons, text_of,
}

with test_tabs

fn columns(tab: BrowserTab) -> List<Text> {
  List.filled_by(tab.count(css(".column")), at => {
    tab.attribute(css(".column:nth-child({at + 1})"), "aria-label") else ""
  })
}

// Glue A is named by suspects with odds of 1 and 0.125, out of 3.80, and so is press 2. Mold x and
// shift D are in every carton, so they share the chance of a fault in every carton.
test "each row gives the chance that its condition is part of the cause" {
  tab = open_three_cartons()
  expect text_of(tab, ".names span") == "Glue A | Glue B | Press 1 | Press 2 | Mold x | Shift D"
  expect text_of(tab, ".chances b") == "30% | <1% | <1% | 30% | 26% | 26%"
  expect bar_width(tab, ".chances span:nth-of-type(4) i") == "30"
  expect text_of(tab, ".chances span:has(em) b") == "26% | 26%"
}

// Each row's name, with what's shown in its bar.
fn rows(tab: BrowserTab) -> List<(Text, Text)> {
  (names, bars) = (tab.texts(css(".names span")), tab.texts(css(".chances span")))
  List.filled_by(names.size, at => (names[at], bars[at]))
}

fn shared_names(tab: BrowserTab) -> List<Text> {
  rows(tab).filter(((_, bar)) => bar.contains("shared")).map(((name, _)) => name)
}

// Press 1 ran just glues A and B, which ran nowhere else, and all of their cartons peeled.
fn open_press_or_glues() -> BrowserTab {
  cartons = sheet_of(["A1xD", "A1yN", "B1xN", "B1yD", "C2xD", "C2yN", "C2xN", "C2yD"])
  open_pasted(cartons, cartons.map(carton => {
    Sample { carton, tested: 10, peeled: if carton.press == "1" { 4 } else { 0 } }
  }))
}

test "where it's either the press or its two glues, all three are marked as shared" {
  tab = open_press_or_glues()
  expect shared_names(tab) == ["Glue A", "Glue B", "Glue C", "Press 1", "Press 2"]
  expect text_of(tab, ".chances span:has(em) b") == "99% | 99% | <1% | 99% | <1%"
}

test "a condition of every carton shares its chance with anything else in every carton" {
  expect shared_names(open_sheet(["A1xD", "A2yD", "B1yD", "B2xD"], [(1, 2)])) == ["Shift D"]
}

test "a row is unmarked just if it has no twin, and no likely suspect that names it can do without it" (
  first: Recipe,
  others: [Recipe],
  results: [(u8, Bool)],
  severity: Severity,
) {
  set_time_limit(120s)
  cartons = sheet_from(first, others[..min(others.size, 5)])
  samples = drawn_samples(cartons, results, most: 6, peeled: 2)
  investigation = investigation_of(cartons, samples, severity: severity)
  survey = Survey(cartons)
  findings = assess(investigation, survey)
  likely = findings.remaining.filter(it => findings.chance(it.weight) >= 0.05).map(it => it.suspect)
  marked = shared_names(open_saved(investigation))
  for condition in survey.conditions {
    alike = survey.conditions.count(other => cartons.all(it => it.has(other) == it.has(condition)))
    is_needed = likely.filter(it => it.conditions().has(condition)).all(suspect => {
      ([suspect.cause] + suspect.lookalikes).all(cause => cause.conditions().has(condition))
    })

    expect marked.has(wording.condition_name(condition)) != (alike == 1 and is_needed)
  }
}

test "the marks and what they mean can be read without a mouse, even on a phone" {
  set_time_limit(120s)
  tab = open_press_or_glues()
  tab.resize(each(320, 390, 1280), 800)
  (marks, numbers) =
    (tab.bounding_boxes(css(".chances em")), tab.bounding_boxes(css(".chances span:has(em) b")))
  expect marks.size == 5
  for at, mark in marks { expect not mark.overlaps(numbers[at]) }
  expect text_of(tab, ".legend .meaning")
    == "shared: Some or all of this chance could belong to another cause that touches the very same cartons."
}

test "each mark is level with the name of its carton's condition" {
  tab = open_sheet(["B2yN", "A1xD"], [])
  for (column, names) in [
    (1, ["Glue A", "Press 1", "Mold x", "Shift D"]),
    (2, ["Glue B", "Press 2", "Mold y", "Shift N"]),
  ] {
    for at, name in names {
      mark = tab.bounding_box(css(".column:nth-child({column}) i:nth-of-type({at + 1})"))
      label = tab.bounding_box(css(".names span", text: name))
      expect label.y <= mark.y and mark.y + mark.height <= label.y + label.height
    }
  }
}

test "the columns show results and holds, in the order that she chooses" {
  results = [(2, 2), (2, 3), (2, 2), (1, 0), (3, 0), (1, 0), (3, 0), (1, 0)]
  tab = open_sheet(["B1xD", "A1xD", "B1xD", "A1xD"], results)
  expect columns(tab) == [
    "2: 7 of 15 peeled, held",
    "4: not tested, held",
    "1: none of 15 peeled, released",
    "3: none of 10 peeled, released",
  ]
  expect ["[data-outcome=failed]", "[data-outcome=clean]", " .held"].map(
    it => tab.count(css(".column{it}"))
  ) == [1, 2, 2]
  tab.type(css(".trail select"), "Place on the sheet")
  expect columns(tab).map(label => Text(label[..1])) == ["1", "2", "3", "4"]
}

test "she can test a carton of her own choosing, or put it back" {
  tab = open_three_cartons()
  tab.click("3: not tested, held")
  expect asked_carton(tab) == "3" and tab.is_visible("Your choice")
  expect tab.attribute(css(".column.asked"), "aria-label") == "3: not tested, held"
  tab.double_click("Put it back")
  expect asked_carton(tab) == "1"
  tab.click("3: not tested, held")
  answer(tab, 1)
  expect columns(tab)[2] == "3: 1 of 5 peeled, held" and tab.is_visible("Next inspection")
}
