import ../examples { sheet_of }
import ../sheet_csv { read, read_after }
import ./cells { dated_sheet, unknown_advice, headings, refusal_after, with_dates }

test "a later row takes the sheet's spelling of each value" {
  earlier = read("{headings}C1,G-1,4,N/A,Night").cartons
  expect read_after(earlier, "{headings}C2,g-1,Press 4,n/a,night shift").cartons
    == [Carton { ..earlier[0], id: "C2" }]
}

test "a later row that doesn't fit the sheet is refused, with its own line" {
  earlier = read("{headings}C1,A,1,?,D").cartons
  no_mold = "needs “?” for its mold, since this sheet doesn't record that."
  rows: List<(Str, Text)> = [
    ("c1,A,1,?,D", "has carton c1, which is already on the sheet."),
    ("C2,n/a,1,?,D", "has an unknown glue, “n/a”. {unknown_advice}"),
    ("C2,A,1,x,D", no_mold),
    ("C2,A,1,n/a,D", no_mold),
    ("C2,A,1,,D", no_mold),
  ]

  for (row, reason) in rows {
    expect refusal_after(earlier, headings + row) == "Line 2 {reason}"
  }
}

test "an old save with an unknown in some cartons takes real values, but no more unknowns" {
  earlier = sheet_of(["?1xD", "A1xD"])
  expect read_after(earlier, "{headings}3,a,1,x,D").cartons == [Carton { ..earlier[1], id: "3" }]
  expect refusal_after(earlier, "{headings}3,?,1,x,D")
    == "Line 2 has an unknown glue, “?”. {unknown_advice}"
}

test "so does an old save that spells one unknown in two ways" {
  mold_of = ["n/a", "N/A"]
  earlier = List.filled_by(2, at => Carton { ..sheet_of(["A1xD", "A1xD"])[at], mold: mold_of[at] })
  expect refusal_after(earlier, "{headings}3,A,1,x,D") == "accepted"
  expect refusal_after(earlier, "{headings}3,A,1,n/a,D")
    == "Line 2 has an unknown mold, “n/a”. {unknown_advice}"
}

test "a dated sheet needs the later rows' dates" {
  earlier = read(dated_sheet(1, 4, 1)).cartons
  how = "This sheet is dated, so each carton needs a real day in a “date” column, like 2027-01-04."
  top = "carton,glue,press,mold,shift,date\n"
  expect refusal_after(earlier, "{each(headings, top)}C2,A,1,x,D,") == "Line 2 has no date. {how}"
  expect refusal_after(earlier, "{top}C2,A,1,x,D,n/a") == "Line 2 has “n/a” for its date. {how}"
}

test "an undated sheet names the later rows' date column as unused" {
  reading = read_after(sheet_of(["A1xD"]), with_dates(["2027-01-04"]))
  expect reading.cartons[0].date is none and reading.unused_columns == ["Date"]
  expect read_after(
    sheet_of(["A1xD"]),
    "carton,glue,press,mold,shift,date,date\n2,A,1,x,D",
  ).unused_columns == ["date", "date"]
}
