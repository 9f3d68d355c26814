import random
import ./evidence { PairCount }
import ./examples { Recipe, sheet_from, sheet_of }
import ./reading/cells {
  dated_sheet, fill_it_in, headings, numbered_sheet, refusal, refusal_after, with_dates,
}

test "cells from a spreadsheet are read, without their spaces or empty rows" {
  reading =
    read("carton\tglue\tpress\tmold\tshift\n1\t G1 \t1\tx\tNight\n\t\t\t\t\n2\tg1\t1\tx\tnight")
  expect reading.cartons.map(it => "{it.id} {it.glue} {it.shift}") == ["1 G1 Night", "2 G1 Night"]
}

test "results on the sheet become samples" {
  rows = "1,A,1,x,D,5,2\n2,A,1,x,D,4,0\n3,A,1,x,D,,3\n4,A,1,x,D,,\n5,A,1,x,D,,0\n6,A,1,x,D,0,0\n7,A,1,x,D,0,"
  expect read(headings + rows).samples.map(it => (it.carton.id, it.peeled, it.tested))
    == [("1", 2, some(5)), ("2", 0, some(4)), ("3", 3, none)]
}

test "any sheet and its results read back, whatever the order of the columns" (
  first: Recipe,
  others: [Recipe],
  results: [(PairCount, u16)?],
  seed: u32,
) {
  cartons = sheet_from(first, others)
  var order = List.filled_by(7, at => at), rng = random.new(seed)
  rng.shuffle(edit order)
  separator = [",", ";", "\t"][rng.below(3)]
  var rows: List<List<Text>> = [["carton", "glue", "press", "mold", "shift", "tested", "peeled"]]
  var samples = List<Sample>()
  for at, carton in cartons {
    var cells: List<Text> = [
      carton.id,
      carton.glue,
      carton.press,
      carton.mold,
      carton.shift,
      "",
      "",
    ]
    if results.get(at) is some(some((tested, drawn))) {
      peeled = Int(drawn) % (tested + 1)
      samples.push(Sample { carton, tested, peeled })
      (cells[5], cells[6]) = ("{tested}", "{peeled}")
    }

    rows.push(cells)
  }

  text = rows.map(cells => order.map(at => cells[at]).join(separator)).join("\n")
  expect read(text) == Reading { cartons, samples, unused_columns: [] }
}

test "a sheet can have 31 different dates, however far apart, and no more" {
  dates = List.filled_by(32, at => "{2000 + at}-01-04")
  expect refusal(with_dates((dates[..31] + dates[..31]).map(it => it[..]))) == "accepted"
  expect refusal(with_dates(dates.map(it => it[..])))
    == "There are 32 different dates, and this page can compare 31. Try a shorter period, or remove the date column."
}

test "a row that's wrong is refused, with its line" {
  rows: List<(Str, Text)> = [
    ("c1,B,2,y,N", "repeats carton c1."),
    (",B,2,y,N", "has no carton."),
    ("C2,B,,y,N", "has no press. {fill_it_in}"),
    ("C2,B,2,y", "has no shift. {fill_it_in}"),
    ("C2,B,2,y,N,5,0,7", "has more cells than there are headings."),
    ("C2,B,2,y,N,2,3", "has more pairs peeled than tested."),
    ("C2,B,2,y,N,5,", "says that pairs were tested, but not how many peeled."),
    ("C2,B,2,y,N,5,-1", "has “-1” for peeled, which should be a number of pairs from 0 to 999."),
    ("C2,B,2,y,N,all,1", "has “all” for tested, which should be a number of pairs from 0 to 999."),
  ]

  for (row, reason) in rows {
    expect refusal("{headings}C1,A,1,x,D\n\n{row}") == "Line 4 {reason}"
  }
}

test "a sheet needs its headings and a carton" {
  expect refusal("") == "The sheet is empty."
  expect refusal(headings) == "There are no cartons under the headings."
  expect refusal("carton,glue,press,shift\n1,A,1,D").starts_with("There's no “mold” column.")
}

test "a sheet is taken up to the limits, and no further" {
  expect refusal(numbered_sheet(2000, 77)) == "accepted"
  expect refusal(numbered_sheet(2001, 1)).starts_with("This page can take 2,000 cartons.")
  expect refusal(numbered_sheet(100, 78)).starts_with("There are 81 different")
}

test "too many cartons are refused before any value is, and rows past the first extra one aren't read" {
  too_many = "This page can take 2,000 cartons. Try a shorter period."
  expect refusal(numbered_sheet(2001, 1).replace("\n0,G0", "\n0,?")) == too_many
  expect refusal("{numbered_sheet(2001, 1)}\n{headings}") == too_many
  expect refusal("{numbered_sheet(2000, 1)}\n{headings}").starts_with("Line 2002 repeats the")
}

test "a sheet with many dates is taken up to its own limit, and no further" {
  (cartons, conditions, dates) = each((1000, 50, 31), (625, 80, 31), (2000, 25, 31), (2000, 80, 14))
  expect refusal(dated_sheet(cartons, conditions, dates)) == "accepted"
  expect refusal(dated_sheet(cartons + 1, conditions, dates)) != "accepted"
  expect refusal(dated_sheet(1000, 51, 15))
    == "With 51 conditions and more than 14 dates, this page can take 980 cartons. Try a shorter period, or remove the date column."
}

// Each column's cells, with several spellings of one value, and several unknowns.
const cell_choices: List<List<Str>> = [
  ["A", "a", "Glue A", "B", "?"],
  ["1", "Press 1", "2"],
  ["n/a", "N/A", "?", "x", ""],
  ["Day", "day shift", "Night"],
  ["", "2027-01-04", "2027-01-05 06:30", "Mon"],
  [",", "5,0", "5,2", ",1", "5,6"],
]

test "later rows are read just as they would be at the end of one longer sheet" {
  var rng = random.new(each(0..20))
  for _ in 0..100 {
    // A column mostly keeps to one cell, or else hardly any sheet would be accepted.
    usual = cell_choices.map(cells => cells[rng.below(cells.size)])
    rows = List.filled_by(2 + rng.below(3), at => {
      id = if rng.chance(0.1) { "c0" } else { "C{at}" }
      cells = List.filled_by(usual.size, column => {
        choices = cell_choices[column]
        if rng.chance(0.7) { usual[column] } else { choices[rng.below(choices.size)] }
      })

      "{id},{cells.join(",")}"
    })

    top = "carton,glue,press,mold,shift,date,tested,peeled\n"
    cut = 1 + rng.below(rows.size - 1)
    first = read(top + rows[..cut].join("\n")) catch _ { continue }

    // An undated sheet doesn't use the date column.
    whole = (if first.cartons[0].date is none { top.replace("date", "day") } else { top })
      + rows.join("\n")
    later = top + rows[cut..].join("\n")
    if refusal(whole) == "accepted" {
      rest = read_after(first.cartons, later)
      expect first.cartons + rest.cartons == read(whole).cartons
      expect first.samples + rest.samples == read(whole).samples
    } else {
      expect refusal_after(first.cartons, later) != "accepted"
    }
  }
}

test "a later row takes the sheet's spelling of each value" {
  earlier = read("{headings}C1,G-1,4,N/A,Night").cartons
  expect read_after(earlier, "{headings}C2,g-1,Press 4,n/a,night shift").cartons
    == [Carton { ..earlier[0], id: "C2" }]
}

test "a later row that doesn't fit the sheet is refused, with its own line" {
  earlier = read("{headings}C1,A,1,?,D").cartons
  no_mold = "needs “?” for its mold, since this sheet doesn't record that."
  rows: List<(Str, Text)> = [
    ("c1,A,1,?,D", "has carton c1, which is already on the sheet."),
    ("C2,n/a,1,?,D", "has an unknown glue, “n/a”. {fill_it_in}"),
    ("C2,A,1,x,D", no_mold),
    ("C2,A,1,n/a,D", no_mold),
    ("C2,A,1,,D", no_mold),
  ]

  for (row, reason) in rows {
    expect refusal_after(earlier, headings + row) == "Line 2 {reason}"
  }
}

test "an old save with an unknown in some cartons takes real values, but no more unknowns" {
  earlier = sheet_of(["?1xD", "A1xD"])
  expect read_after(earlier, "{headings}3,a,1,x,D").cartons == [Carton { ..earlier[1], id: "3" }]
  expect refusal_after(earlier, "{headings}3,?,1,x,D")
    == "Line 2 has an unknown glue, “?”. {fill_it_in}"
}

test "so does an old save that spells one unknown in two ways" {
  mold_of = ["n/a", "N/A"]
  earlier = List.filled_by(2, at => Carton { ..sheet_of(["A1xD", "A1xD"])[at], mold: mold_of[at] })
  expect refusal_after(earlier, "{headings}3,A,1,x,D") == "accepted"
  expect refusal_after(earlier, "{headings}3,A,1,n/a,D")
    == "Line 2 has an unknown mold, “n/a”. {fill_it_in}"
}

test "a dated sheet needs the later rows' dates" {
  earlier = read(dated_sheet(1, 4, 1)).cartons
  how = "This sheet is dated, so each carton needs a real day in a “date” column, like 2027-01-04."
  top = "carton,glue,press,mold,shift,date\n"
  expect refusal_after(earlier, "{each(headings, top)}C2,A,1,x,D,") == "Line 2 has no date. {how}"
  expect refusal_after(earlier, "{top}C2,A,1,x,D,n/a") == "Line 2 has “n/a” for its date. {how}"
}

test "an undated sheet names the later rows' date column as unused" {
  reading = read_after(sheet_of(["A1xD"]), with_dates(["2027-01-04"]))
  expect reading.cartons[0].date is none and reading.unused_columns == ["Date"]
  expect read_after(
    sheet_of(["A1xD"]),
    "carton,glue,press,mold,shift,date,date\n2,A,1,x,D",
  ).unused_columns == ["date", "date"]
}

// Reads the sheet's last row after its others.
fn refusal_of_last_row(text: Str) -> Text {
  lines = text.lines()
  earlier = read(lines[..lines.size - 1].join("\n")).cartons
  refusal_after(earlier, "{lines[0]}\n{lines[lines.size - 1]}")
}

test "each limit on size counts the earlier cartons too" {
  for text in [
    numbered_sheet(2000, 1), numbered_sheet(77, 77), dated_sheet(31, 4, 31),
    dated_sheet(1000, 50, 15),
  ] {
    expect refusal_of_last_row(text) == "accepted"
  }

  how = "That includes those already on the sheet, so add fewer, or start a new investigation."
  expect refusal_of_last_row(numbered_sheet(2001, 1)) == "This page can take 2,000 cartons. {how}"
  expect refusal_of_last_row(numbered_sheet(78, 78))
    == "There are 81 different glues, presses, molds and shifts, and this page can compare 80. {how}"
  expect refusal_of_last_row(dated_sheet(31, 4, 31) + "\nC,G0,1,x,Day,2027-02-01")
    == "There are 32 different dates, and this page can compare 31. {how}"
  for text in [dated_sheet(1001, 50, 15), dated_sheet(1500, 50, 14) + "\nC,G0,1,x,Day,2027-02-01"] {
    expect refusal_of_last_row(text)
      == "With 50 conditions and more than 14 dates, this page can take 1,000 cartons. {how}"
  }
}

test "no text makes the reader panic" (text: Text) {
  _ = refusal(text)
  _ = refusal(headings + text)
  _ = refusal_after(sheet_of(["A1?D"]), headings + text)
  _ = refusal(with_dates([text, "2027-01-04{text}"][each(0, 1)..]))
  _ = refusal(with_dates(["2027-01-04 06:30{text}"]))
}
