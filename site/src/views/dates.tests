// What the page makes of a sheet's dates.
import test_tabs { BrowserTab, css, open_tab }
import ../rules/examples { example_sample }
import ../rules/practice { dated_cartons }
import ../steps { asked_carton, cells_of, text_of }

with test_tabs

fn paste_sheet(cells: Str) -> BrowserTab {
  tab = open_tab("/")
  tab.paste(css("textarea"), cells)
  tab.click("Start the interview")
  tab
}

fn with_third_date(date: Str) -> Text {
  cells_of(dated_cartons()).replace("M3,Day,,,2027-01-04", "M3,Day,,,{date}")
}

test "the start page mentions dates" {
  expect text_of(open_tab("/"), ".about p").contains("add date, written as 2027-01-04.")
}

test "a sheet with a bad date is refused for that line, and stays in the box" {
  (date, problem) = each(
    ("1/4/2027", "has “1/4/2027” for its date"),
    ("2027-02-30", "has “2027-02-30” for its date"),
    ("?", "has “?” for its date"),
    ("", "has no date"),
  )
  tab = open_tab("/")
  tab.paste(css("textarea"), with_third_date(date))
  expect text_of(tab, ".outcome")
    == "Line 4 {problem}. Write each date as a real day, like 2027-01-04, or else remove the date column."
  expect tab.is_disabled("Start the interview")
  expect tab.value(css("textarea")) == with_third_date(date)
}

test "with no dates, or only one, the example has the suspects and the question that it always had" {
  lines = cells_of(practice.cartons(), [example_sample(106, 2)]).lines()
  (heading, cell) = each(("", ""), (",date", ","), (",date", ",n/a"), (",date", ",2027-01-04"))
  tab = paste_sheet("{lines[0]}{heading}\n{lines[1..].map(line => "{line}{cell}").join("\n")}")
  expect text_of(tab, ".totals dd") == "1 | 191 of 191 | 48 of 48" and asked_carton(tab) == "C-141"
  expect text_of(tab, ".suspects li:first-child .cause") == "Glue G-212"
  expect text_of(tab, ".suspects li:first-child .chance") == "10%"
}
