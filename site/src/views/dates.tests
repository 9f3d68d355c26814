// What the page makes of a sheet's dates.
import test_tabs { BrowserTab, css, open_tab }
import ../rules/evidence { Sample }
import ../rules/examples { dated_sample, example_sample }
import ../rules/practice { dated_cartons }
import ../rules/sheet { Carton }
import ../steps { asked_carton, cells_of, open_cells, open_pasted, paste_cells, text_of }

with test_tabs

fn with_third_date(date: Str) -> Text {
  cells_of(dated_cartons()).replace("M3,Day,,,2027-01-04", "M3,Day,,,{date}")
}

test "the start page mentions dates" {
  expect text_of(open_tab("/"), ".about p").contains("add date, written as 2027-01-04.")
}

test "a sheet with a bad date is refused for that line, and stays in the box" {
  (date, problem) = each(
    ("1/4/2027", "has “1/4/2027” for its date"),
    ("2027-02-30", "has “2027-02-30” for its date"),
    ("?", "has “?” for its date"),
    ("", "has no date"),
  )
  tab = paste_cells(with_third_date(date))
  expect text_of(tab, ".outcome")
    == "Line 4 {problem}. Write each date as a real day, like 2027-01-04, or else remove the date column."
  expect tab.is_disabled("Start the interview")
  expect tab.value(css("textarea")) == with_third_date(date)
}

test "with no dates, or only one, the example has the suspects and the question that it always had" {
  lines = cells_of(practice.cartons(), [example_sample(106, 2)]).lines()
  (heading, cell) = each(("", ""), (",date", ","), (",date", ",n/a"), (",date", ",2027-01-04"))
  tab = open_cells("{lines[0]}{heading}\n{lines[1..].map(line => "{line}{cell}").join("\n")}")
  expect text_of(tab, ".totals dd") == "1 | 191 of 191 | 48 of 48" and asked_carton(tab) == "C-141"
  expect text_of(tab, ".suspects li:first-child .cause") == "Glue G-212"
  expect text_of(tab, ".suspects li:first-child .chance") == "10%"
}

test "a carton's date is on the bench and on the sheet, without its time" {
  tab = open_cells(with_third_date(each("2027-01-04 06:30", "2027-01-04T06:30:00")))
  tab.click("Sheet")
  tab.type(css("input[type=search]"), "C-103")
  expect text_of(tab, "tbody td")
    == "C-103 | G-211 | 3 | M3 | Day | 2027-01-04 | not tested | held | Test"
  tab.click("Test C-103")
  expect text_of(tab, ".carton dd") == "C-103 | G-211 | 3 | M3 | Day | 2027-01-04"
}

test "an undated sheet has no place for a date" {
  tab = open_pasted(practice.cartons(), [])
  expect text_of(tab, ".carton dt") == "Carton | Glue | Press | Mold | Shift"
  tab.click("Report")
  expect text_of(tab, ".holds th")
    == "Carton | Glue | Press | Mold | Shift | Result | Held because of"
}

test "the failed cartons' span of dates is given with what they share" {
  (other, sentence) = each(
    (
      113,
      "The failed carton had Glue G-211, Press 1, Mold M2 and Day shift. It was made on 2027-01-05.",
    ),
    (
      133,
      "The 2 failed cartons share Press 1 and Mold M2. They were made from 2027-01-05 to 2027-01-06.",
    ),
    (
      122,
      "The 2 failed cartons have no glue, press, mold or shift in common. They were made on 2027-01-05.",
    ),
  )
  samples = [dated_sample(113, 2), dated_sample(other, 2), dated_sample(148, 0)]
  expect text_of(open_pasted(dated_cartons().reversed(), samples), ".in-common") == sentence
}

test "the hold list's dates are whole on a phone and in print" {
  set_time_limit(120s)
  prefix = each("", "003401234500000")
  cartons = dated_cartons().map(carton => Carton { ..carton, id: prefix + carton.id })
  tab = open_pasted(cartons, [Sample { carton: cartons[12], tested: 5, peeled: 2 }])
  tab.click("Report")
  for (width, is_printing) in [(320, false), (1280, false), (700, true)] {
    tab.resize(width, 900)
    tab.set_printing(is_printing)
    expect tab.texts(css(".holds td:nth-child(6)"))[0] == "2027-01-04"
    expect not tab.overflows_horizontally(css(".holds td:nth-child(6), html"))
  }

  expect not tab.overflows_horizontally(css(".cartons"))
}

fn day_columns(tab: BrowserTab, day: Int) -> List<Text> {
  List.filled_by(tab.count(css(".day:nth-child({day}) .column")), at => {
    label = tab.attribute(css(".day:nth-child({day}) .column:nth-of-type({at + 1})"), "aria-label")
    Text((label else "").cut(':').0)
  })
}

test "a dated sheet's chart starts in order of date, whatever the order of its rows" {
  tab = open_pasted(each(dated_cartons(), dated_cartons().reversed()), [])
  expect tab.value(css(".trail select")) == "date"
  expect tab.texts(css(".day time")) == ["2027-01-04", "2027-01-05", "2027-01-06", "2027-01-07"]
  for day in 0..4 {
    expect day_columns(tab, day + 1).sorted() == List.filled_by(12, at => "C-{101 + day * 12 + at}")
  }

  tab.click("C-148: not tested, held")
  expect asked_carton(tab) == "C-148"
  tab.type(css(".trail select"), "Press")
  expect tab.count(css(".day")) == 0 and tab.count(css(".column")) == 48
}

test "an undated sheet's chart starts by glue, and can't be ordered by date" {
  tab = open_pasted(practice.cartons(), [])
  expect tab.value(css(".trail select")) == "glue"
  expect text_of(tab, ".trail option") == "Glue | Press | Mold | Shift | Place on the sheet"
}

test "each day's mark fits over its own columns, and the rows stay level with their names" {
  set_time_limit(120s)
  days = each(4, 31)
  cartons = practice.cartons().map(carton => {
    Carton { ..carton, date: practice.january(1 + (carton.id[2..].to_int() else 0) % days) }
  })

  tab = open_pasted(cartons, [])
  for width in [320, 1280] {
    tab.resize(width, 900)
    expect tab.count(css(".day")) == days
    expect not tab.overflows_horizontally(css(".day, .day time, html"))
    (mark, column) =
      (tab.bounding_boxes(css(".day time"))[0], tab.bounding_boxes(css(".column"))[0])
    expect mark.y + mark.height <= column.y
    dot = tab.bounding_boxes(css(".column i")).min_by(box => box.y) else panic("there are cartons")
    name = tab.bounding_boxes(css(".names span"))[0]
    expect name.y <= dot.y and dot.y + dot.height <= name.y + name.height
  }
}
