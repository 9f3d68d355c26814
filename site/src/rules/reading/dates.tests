import ../sheet_csv { read }
import ./cells { refusal, unknowns, with_dates }
import ./limits { max_dates }

const date_advice =
  "Write each date as a real day, like 2027-01-04, or else remove the date column."

test "any dates read back in their rows' order, whatever time follows them" (
  first: (Date, TimeOfDay?),
  others: [(Date, TimeOfDay?)],
) {
  written = [first] + others[..min(others.size, max_dates - 1)]
  cells = written.map(((date, time)) => "{date}{time.map(it => " {it}") else ""}")
  reading = read(with_dates(cells.map(cell => cell[..])))
  expect reading.cartons.map(it => it.date) == written.map(((date, _)) => some(date))
  expect reading.unused_columns.is_empty()
}

test "a time can be written in any of the usual ways, and never moves the day" {
  time = each(
    " 06:30",
    "T06:30:00",
    "  6:30",
    " 6:30:00 PM",
    " 6:30\u{202f}am",
    "T23:59:59.999Z",
    "T23:30:00-08:00",
    " 00:10:00 +0100",
    " 06:30:00+01",
    " 06:30 UTC",
  )
  expect read(with_dates(["2027-01-04{time}"])).cartons[0].date == Date.of(2027, 1, 4)
}

test "anything else among the dates is refused, at the first such line" {
  cell = each(
    "1/4/2027",
    "2027-02-30",
    "2027-02-29",
    "2027-1-4",
    "27-01-04",
    "20270104",
    "46391",
    "Mon",
    "?",
    "n/a",
    "2027-01-045",
    "2027-01-04?",
    "2027-01-04T",
    "2027-01-04 Night",
    "2027-01-04 25:00",
    "2027-01-04 2027-01-05",
    "2027-01-04 to 06",
    "2027-01-04 06:30 or later",
    "2027-01-0４",
    "2027-01-04 06:30-2027-01-05",
    "2027-01-04é",
  )
  expect refusal(with_dates(["2028-02-29", cell, "never"]))
    == "Line 3 has “{cell}” for its date. {date_advice}"
  expect refusal(with_dates(["2027-01-04", "", cell])) == "Line 3 has no date. {date_advice}"
}

test "a date column that's all empty, or all one unknown, leaves the sheet undated" {
  for ways in unknowns + [["", " "]] {
    expect read(with_dates(ways + ways)).cartons.all(it => it.date is none)
  }

  expect refusal(with_dates(["n/a", "?"])) == "Line 2 has “n/a” for its date. {date_advice}"
  expect refusal(with_dates(["", "?"])) == "Line 2 has no date. {date_advice}"
  expect refusal(with_dates(["Mon", "Mon"])) == "Line 2 has “Mon” for its date. {date_advice}"
}
