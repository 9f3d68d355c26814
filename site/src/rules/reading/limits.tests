import ../sheet_csv { read }
import ./cells { dated_sheet, headings, numbered_sheet, refusal, refusal_after, with_dates }

test "a sheet is taken up to the limits, and no further" {
  expect refusal(numbered_sheet(2000, 77)) == "accepted"
  expect refusal(numbered_sheet(2001, 1)).starts_with("This page can take 2,000 cartons.")
  expect refusal(numbered_sheet(100, 78)).starts_with("There are 81 different")
}

test "too many cartons are refused before any value is, and rows past the first extra one aren't read" {
  too_many = "This page can take 2,000 cartons. Try a shorter period."
  expect refusal(numbered_sheet(2001, 1).replace("\n0,G0", "\n0,?")) == too_many
  expect refusal("{numbered_sheet(2001, 1)}\n{headings}") == too_many
  expect refusal("{numbered_sheet(2000, 1)}\n{headings}").starts_with("Line 2002 repeats the")
}

test "a sheet with many dates is taken up to its own limit, and no further" {
  (cartons, conditions, dates) = each((1000, 50, 31), (625, 80, 31), (2000, 25, 31), (2000, 80, 14))
  expect refusal(dated_sheet(cartons, conditions, dates)) == "accepted"
  expect refusal(dated_sheet(cartons + 1, conditions, dates)) != "accepted"
  expect refusal(dated_sheet(1000, 51, 15))
    == "With 51 conditions and more than 14 dates, this page can take 980 cartons. Try a shorter period, or remove the date column."
}

test "a sheet can have 31 different dates, however far apart, and no more" {
  dates = List.filled_by(32, at => "{2000 + at}-01-04")
  expect refusal(with_dates((dates[..31] + dates[..31]).map(it => it[..]))) == "accepted"
  expect refusal(with_dates(dates.map(it => it[..])))
    == "There are 32 different dates, and this page can compare 31. Try a shorter period, or remove the date column."
}

// Reads the sheet's last row after its others.
fn refusal_of_last_row(text: Str) -> Text {
  lines = text.lines()
  earlier = read(lines[..lines.size - 1].join("\n")).cartons
  refusal_after(earlier, "{lines[0]}\n{lines[lines.size - 1]}")
}

test "each limit on size counts the earlier cartons too" {
  for text in [
    numbered_sheet(2000, 1), numbered_sheet(77, 77), dated_sheet(31, 4, 31),
    dated_sheet(1000, 50, 15),
  ] {
    expect refusal_of_last_row(text) == "accepted"
  }

  how = "That includes those already on the sheet, so add fewer, or start a new investigation."
  expect refusal_of_last_row(numbered_sheet(2001, 1)) == "This page can take 2,000 cartons. {how}"
  expect refusal_of_last_row(numbered_sheet(78, 78))
    == "There are 81 different glues, presses, molds and shifts, and this page can compare 80. {how}"
  expect refusal_of_last_row(dated_sheet(31, 4, 31) + "\nC,G0,1,x,Day,2027-02-01")
    == "There are 32 different dates, and this page can compare 31. {how}"
  for text in [dated_sheet(1001, 50, 15), dated_sheet(1500, 50, 14) + "\nC,G0,1,x,Day,2027-02-01"] {
    expect refusal_of_last_row(text)
      == "With 50 conditions and more than 14 dates, this page can take 1,000 cartons. {how}"
  }
}
