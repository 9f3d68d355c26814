import random
import ./evidence { PairCount }
import ./examples { Recipe, sheet_from, sheet_of }

const headings = "carton,glue,press,mold,shift,tested,peeled\n"

fn refusal(text: Str) -> Text {
  _ = read(text) catch problem { return problem.message }
  "accepted"
}

fn refusal_after(earlier: [Carton], text: Str) -> Text {
  _ = read_after(earlier, text) catch problem { return problem.message }
  "accepted"
}

fn numbered_sheet(cartons: Int, glues: Int) -> Text {
  headings + List.filled_by(cartons, at => "{at},G{at % glues},1,x,Day").join("\n")
}

test "columns are found by their headings, in any order, case or usual wording" {
  reading =
    read("\u{feff}Shift;Mould;Weekday;Carton #;Glue_Batch;Press No.\r\nDay;M1;Mon;C1;G1;2\r\n")
  expect reading.cartons == [Carton { id: "C1", glue: "G1", press: "2", mold: "M1", shift: "Day" }]
  expect reading.unused_columns == ["Weekday"]
}

test "cells from a spreadsheet are read, without their spaces or empty rows" {
  reading =
    read("carton\tglue\tpress\tmold\tshift\n1\t G1 \t1\tx\tNight\n\t\t\t\t\n2\tg1\t1\tx\tnight")
  expect reading.cartons.map(it => "{it.id} {it.glue} {it.shift}") == ["1 G1 Night", "2 G1 Night"]
}

test "a value is the same with or without its factor's name" {
  reading = read("{headings}1,A,2,x,Night\n2,A,Press 2,x,Night shift")
  expect reading.cartons.map(it => "{it.press} {it.shift}") == ["2 Night", "2 Night"]
}

test "results on the sheet become samples" {
  rows = "1,A,1,x,D,5,2\n2,A,1,x,D,4,0\n3,A,1,x,D,,3\n4,A,1,x,D,,\n5,A,1,x,D,,0\n6,A,1,x,D,0,0\n7,A,1,x,D,0,"
  expect read(headings + rows).samples.map(it => (it.carton.id, it.peeled, it.tested))
    == [("1", 2, some(5)), ("2", 0, some(4)), ("3", 3, none)]
}

test "any sheet and its results read back, whatever the order of the columns" (
  first: Recipe,
  others: [Recipe],
  results: [(PairCount, u16)?],
  seed: u32,
) {
  cartons = sheet_from(first, others)
  var order = List.filled_by(7, at => at), rng = random.new(seed)
  rng.shuffle(edit order)
  separator = [",", ";", "\t"][rng.below(3)]
  var rows: List<List<Text>> = [["carton", "glue", "press", "mold", "shift", "tested", "peeled"]]
  var samples = List<Sample>()
  for at, carton in cartons {
    var cells: List<Text> = [
      carton.id,
      carton.glue,
      carton.press,
      carton.mold,
      carton.shift,
      "",
      "",
    ]
    if results.get(at) is some(some((tested, drawn))) {
      peeled = Int(drawn) % (tested + 1)
      samples.push(Sample { carton, tested, peeled })
      (cells[5], cells[6]) = ("{tested}", "{peeled}")
    }

    rows.push(cells)
  }

  text = rows.map(cells => order.map(at => cells[at]).join(separator)).join("\n")
  expect read(text) == Reading { cartons, samples, unused_columns: [] }
}

test "a second round of results under the same headings is refused" {
  expect refusal("carton,glue,press,mold,shift,tested,peeled,tested,peeled\n1,A,1,x,D,5,0,5,3")
    == "There's more than one “tested” column. Combine them, or rename the ones to leave out."
}

test "a column with no heading is named by its place, unless it's empty" {
  expect read("carton,glue,press,mold,shift,,,\n1,A,1,x,D,5,3,").unused_columns
    == ["column 6", "column 7"]
}

const extra_headings: [Str] = ["", "notes", "id", "adhesive", "Carton", "MOLD", "shift", "peeled"]

test "every column is read or is named as unused, or else the sheet is refused" (
  extras: [(u8, u8)],
) {
  var names: List<Text> = ["carton", "glue", "press", "mold", "shift", "tested", "peeled"]
  for (pick, place) in extras[..min(extras.size, 3)] {
    names.insert(Int(place) % (names.size + 1), extra_headings[Int(pick) % extra_headings.size])
  }

  text = "{names.join(",")}\n{List.filled(names.size, "1").join(",")}"
  is_ambiguous = Column.all.any(column => names.count(it => it.lower_ascii() == column.name) > 1)
  if is_ambiguous {
    expect read(text) fails Unreadable { .. }
  } else {
    expect read(text).unused_columns.size == names.size - 7
  }
}

// Each list has ways to head one of the five columns. Joining two files leaves a byte-order mark.
const heading_choices: List<List<Str>> = [
  ["carton", "Carton No.", "Carton #", "BOX", "id", "\u{feff}carton"],
  ["glue", " Glue_Batch ", "Adhesive", "\u{feff}Glue lot"],
  ["press", "Press No.", "PRESS ID"],
  ["mold", "Mould", "mold_id"],
  ["shift", "Shift"],
]

test "a row becomes one carton, unless it has all five headings, and then it's refused" (
  seed: u32,
) {
  var rng = random.new(seed)
  separator = [",", ";", "\t", ", "][rng.below(4)]
  var lines: List<Text> = ["carton,glue,press,mold,shift,notes".replace(",", separator)]
  var ids = List<Text>(), repeats = List<Int>()
  for line in 2..=2 + rng.below(4) {
    var cells = heading_choices.map(ways => Text(ways[rng.below(ways.size)]))
    if rng.chance(0.3) {
      cells.extend(["notes", "tested", ""][..rng.below(4)].map(it => Text(it)))
      rng.shuffle(edit cells)
      repeats.push(line)
    } else {
      // Even a carton whose other cells all read like headings isn't a row of them.
      cells[0] = "C{line}"
      cells.push(["", "peeled", "mold"][rng.below(3)])
      ids.push(cells[0])
    }

    lines.push(cells.join(separator))
  }

  (earlier, text) = (sheet_of(["A1xD"])[..rng.below(2)], lines.join("\n"))
  if repeats.first() is some(line) {
    expect refusal_after(earlier, text).starts_with("Line {line} repeats the headings.")
  } else {
    expect read_after(earlier, text).cartons.map(it => it.id) == ids
  }
}

test "ditto marks don't swallow a carton" {
  rows = ["carton,glue,press,mold,shift,notes", "1,A,1,x,D,damp", `2,A,1,x,D,"`, `3,A,1,x,D,"`]
  expect refusal(rows.join("\n").replace(",", each(",", "\t")))
    == "Line 3 has a quotation mark that runs on into the next row. If it's a ditto mark, write out what it stands for. If it's a note, put it on one line."
}

const spaced_sheet = """
  notes, carton, glue, press, mold, shift, tested, peeled
  damp, C-1, A, 1, M1, Day, 5, 0
  ", C-2, B, 1, M1, Day, 5, 3
  ", C-3, A, 2, M2, Day, 5, 0
  """

const short_note = "\"Damp, cold.\nSee the log.\""

test "nor do they if the separators have spaces after them" {
  text = spaced_sheet.replace(",", each(",", ";", "\t", "|"))
  expect refusal(text).starts_with("Line 3 has a quotation mark that runs on into the next row.")
  reading = read(text.replace(`"`, each("damp", short_note)))
  expect reading.cartons.map(it => it.id) == ["C-1", "C-2", "C-3"]
  expect reading.samples.map(it => it.peeled) == [0, 3, 0]
}

const stray_quotes: [Str] = [`"`, `"rush`, `9"`]

// It's quoted properly, and has as many commas as a row.
const long_note = "\"Toe, heel, \"\"arch\"\", side, and edge.\nSee Jo; or Al, today.\""

test "every row gives a carton, or else the sheet is refused for a stray quotation mark" (
  seed: u32,
) {
  var rng = random.new(seed)
  var rows: List<List<Text>> = [["carton", "glue", "press", "mold", "shift"]]
  for id in 1..=3 { rows.push(["{id}", "A", "1", "x", "D"]) }
  for _ in 0..rng.below(4) {
    place = rng.below(rows[0].size + 1)
    rows[0].insert(place, "notes")
    for at in 1..=3 {
      rows[at].insert(place, ["", "ok", short_note, long_note][rng.below(4)])
    }
  }

  strays = rng.below(4)
  for _ in 0..strays {
    (row, column) = (1 + rng.below(3), rng.below(rows[0].size))
    rows[row][column] = stray_quotes[rng.below(3)]
  }

  separator = [",", ";", "\t"][rng.below(3)]
  text = rows.map(cells => cells.join(separator)).join("\n")

  // The long note can't be told from a hidden row if two of its row's lines have five cells.
  is_ambiguous = separator == "," and rows.any(cells => {
    cells.has(long_note) and cells.join(",").lines().count(it => it.split(',').list().size >= 5) > 1
  })

  if strays == 0 and is_ambiguous {
    expect refusal(text).contains("has a quotation mark that runs on into the next row.")
  } else if strays == 0 or refusal(text) == "accepted" {
    expect read(text).cartons.size == 3
  }
}

test "a note with a row's worth of commas is only refused if a second line could be a row" {
  top = "carton,glue,press,mold,shift,notes\n1,A,1,x,D,"
  expect refusal(top + long_note) == "accepted"
  expect refusal("{top}\"Damp.\nToe, heel, arch, side, edge.\"")
    .starts_with("Line 2 has a quotation")
}

test "a ditto mark doesn't hide a row from the headings, after a short row, or when it's cut short" {
  (rows, line) = each(
    (`"/1,A,1,x,D,"/2,A,1,x,D`, 1),
    (`notes,by/1,A,1,x,D,"/2,A,1,",D`, 2),
    (`notes,tested,peeled/1,A,1,x,D,",5,3/2,A,"`, 2),
  )
  expect refusal("carton,glue,press,mold,shift,{rows.replace("/", "\n")}")
    .starts_with("Line {line} has a quotation mark that runs on into the next row.")
}

test "two ditto marks never hide a row, wherever they are and however the sheet is laid out" {
  var rng = random.new(each(0..20))
  for _ in 0..200 {
    var names: List<Text> = ["carton", "glue", "press", "mold", "shift"]
    for _ in 0..rng.below(7) {
      names.insert(if rng.chance(0.5) { names.size } else { rng.below(names.size + 1) }, "notes")
    }

    var rows: List<List<Text>> = [names]
    for id in 1..=3 {
      var cells = names.map(name => if name == "carton" { "C{id}" } else { "x" })

      // A row that's typed by hand may leave off its last notes.
      while names[cells.size - 1] == "notes" and rng.chance(0.6) { _ = cells.pop() }
      rows.push(cells)
    }

    for row in rng.sample([0, 1, 2, 3], 2) {
      column = rng.below(rows[row].size)
      rows[row][column] = `"`
    }

    separator = [",", ";", "\t", "|"][rng.below(4)] + ["", " ", "  "][rng.below(3)]

    // A mark after a space opens no cell, so one is tried without the space too.
    spaced = rows.map(cells => cells.join(separator)).join(["\n", "\r\n", "\r"][rng.below(3)])
    text = if rng.chance(0.8) { spaced.replace(`  "`, `"`).replace(` "`, `"`) } else { spaced }
    expect read(text) fails Unreadable { .. }
  }
}

test "a short note of two lines is accepted in any column of a wide sheet" {
  (at, separator) = (each(0..=11), each(",", ";", "\t"))
  var names: List<Text> =
    "carton glue press mold shift a b c d e f".words().list().map(it => Text(it))
  var cells = names.map(_ => Text("1"))
  names.insert(at, "notes")
  cells.insert(at, short_note)
  expect read("{names.join(separator)}\n{cells.join(separator)}").cartons.size == 1
}

const advice = "Fill it in, or else take the row out and hold that carton by hand."

// Each list has the ways to write one value.
const unknowns: List<List<Str>> = [
  ["?"],
  ["???"],
  ["-"],
  ["—"],
  ["？"],
  ["n/a", "N/A", " N/a "],
  ["#N/A", "#n/a"],
  ["unknown", "UNKNOWN"],
  ["tbd", "TBD"],
  ["NULL", "null"],
  ["#NULL!", "#Null!"],
  ["#REF!", "#ref!"],
  ["#VALUE!", "#value!"],
  ["#NAME?", "#name?"],
  ["#NUM!", "#num!"],
  ["#DIV/0!", "#div/0!"],
]

const real_values: [Str] = [
  "A", "0", "NA", "G-2?", "none", "unknown 2", "Glue ?", "夜", "٣", "②", "#1", "REF", "null 2",
]

test "a sheet is refused at its first unknown, unless that fills its column" (seed: u32) {
  var rng = random.new(seed)
  size = 1 + rng.below(4)
  var lines = List.filled_by(size, at => "C{at}"), problems = List<(Int, Text)>()
  for factor in Factor.all {
    // A column starts as all one unknown or all real, and then a few of its cells change.
    usual = if rng.chance(0.3) { some(rng.below(unknowns.size)) } else { none }
    kinds = List.filled_by(size, _ => match rng.below(16) {
      0 => some(rng.below(unknowns.size))
      1 => none
      else => usual
    })

    for at, kind in kinds {
      ways = if kind is some(which) { unknowns[which][..] } else { real_values }
      cell = ways[rng.below(ways.size)]
      lines[at].add(",{cell}")
      if kind is not none and kinds.any(other => other != kind) {
        problems.push((at, "Line {at + 2} has an unknown {factor.name}, “{cell.trim()}”. {advice}"))
      }
    }
  }

  expect refusal(headings + lines.join("\n"))
    == (problems.min_by(((at, _)) => at).map(((_, message)) => message) else "accepted")
}

test "every unknown is refused beside a real value, and accepted by itself" {
  for unknown in unknowns.flat_map(ways => ways) {
    expect refusal("{headings}1,{unknown},1,x,D\n2,{unknown},2,x,D") == "accepted"
    for real in real_values {
      expect refusal("{headings}1,{real},1,x,D\n2,{unknown},1,x,D")
        == "Line 3 has an unknown glue, “{unknown.trim()}”. {advice}"
    }
  }
}

test "an empty cell is refused even in a column that's never recorded" {
  expect refusal("{headings}1,A,1,,D\n2,B,1,,D")
    == "Line 2 has no mold. {advice} If it's never recorded, put n/a in every row."
  expect refusal("{headings}1,A,1,n/a,D\n2,B,1,,D") == "Line 2 has an unknown mold, “n/a”. {advice}"
}

test "a column that's never recorded is one condition, and counts toward the limit" {
  expect read("{headings}1,A,1,N/A,D\n2,B,1,n/a,D").cartons.map(it => it.mold) == ["N/A", "N/A"]
  expect refusal(numbered_sheet(100, 77).replace(",x,", ",?,")) == "accepted"
  expect refusal(numbered_sheet(100, 78).replace(",x,", ",?,"))
    .starts_with("There are 81 different")
}

fn with_dates(dates: [Str]) -> Text {
  rows = List.filled_by(dates.size, at => "{at},A,1,x,D,\"{dates[at]}\"")
  "carton,glue,press,mold,shift,Date\n{rows.join("\n")}"
}

const date_advice =
  "Write each date as a real day, like 2027-01-04, or else remove the date column."

test "any dates read back in their rows' order, whatever time follows them" (
  first: (Date, TimeOfDay?),
  others: [(Date, TimeOfDay?)],
) {
  written = [first] + others[..min(others.size, max_dates - 1)]
  cells = written.map(((date, time)) => "{date}{time.map(it => " {it}") else ""}")
  reading = read(with_dates(cells.map(cell => cell[..])))
  expect reading.cartons.map(it => it.date) == written.map(((date, _)) => some(date))
  expect reading.unused_columns.is_empty()
}

test "a time can be written in any of the usual ways, and never moves the day" {
  time = each(
    " 06:30",
    "T06:30:00",
    "  6:30",
    " 6:30:00 PM",
    " 6:30\u{202f}am",
    "T23:59:59.999Z",
    "T23:30:00-08:00",
    " 00:10:00 +0100",
    " 06:30:00+01",
    " 06:30 UTC",
  )
  expect read(with_dates(["2027-01-04{time}"])).cartons[0].date == Date.of(2027, 1, 4)
}

test "anything else among the dates is refused, at the first such line" {
  cell = each(
    "1/4/2027",
    "2027-02-30",
    "2027-02-29",
    "2027-1-4",
    "27-01-04",
    "20270104",
    "46391",
    "Mon",
    "?",
    "n/a",
    "2027-01-045",
    "2027-01-04?",
    "2027-01-04T",
    "2027-01-04 Night",
    "2027-01-04 25:00",
    "2027-01-04 2027-01-05",
    "2027-01-04 to 06",
    "2027-01-04 06:30 or later",
    "2027-01-0４",
    "2027-01-04 06:30-2027-01-05",
    "2027-01-04é",
  )
  expect refusal(with_dates(["2028-02-29", cell, "never"]))
    == "Line 3 has “{cell}” for its date. {date_advice}"
  expect refusal(with_dates(["2027-01-04", "", cell])) == "Line 3 has no date. {date_advice}"
}

test "a date column that's all empty, or all one unknown, leaves the sheet undated" {
  for ways in unknowns + [["", " "]] {
    expect read(with_dates(ways + ways)).cartons.all(it => it.date is none)
  }

  expect refusal(with_dates(["n/a", "?"])) == "Line 2 has “n/a” for its date. {date_advice}"
  expect refusal(with_dates(["", "?"])) == "Line 2 has no date. {date_advice}"
  expect refusal(with_dates(["Mon", "Mon"])) == "Line 2 has “Mon” for its date. {date_advice}"
}

test "a sheet can have 31 different dates, however far apart, and no more" {
  dates = List.filled_by(32, at => "{2000 + at}-01-04")
  expect refusal(with_dates((dates[..31] + dates[..31]).map(it => it[..]))) == "accepted"
  expect refusal(with_dates(dates.map(it => it[..])))
    == "There are 32 different dates, and this page can compare 31. Try a shorter period, or remove the date column."
}

test "a row that's wrong is refused, with its line" {
  rows: List<(Str, Text)> = [
    ("c1,B,2,y,N", "repeats carton c1."),
    (",B,2,y,N", "has no carton."),
    ("C2,B,,y,N", "has no press. {advice}"),
    ("C2,B,2,y", "has no shift. {advice}"),
    ("C2,B,2,y,N,5,0,7", "has more cells than there are headings."),
    ("C2,B,2,y,N,2,3", "has more pairs peeled than tested."),
    ("C2,B,2,y,N,5,", "says that pairs were tested, but not how many peeled."),
    ("C2,B,2,y,N,5,-1", "has “-1” for peeled, which should be a number of pairs from 0 to 999."),
    ("C2,B,2,y,N,all,1", "has “all” for tested, which should be a number of pairs from 0 to 999."),
  ]

  for (row, reason) in rows {
    expect refusal("{headings}C1,A,1,x,D\n\n{row}") == "Line 4 {reason}"
  }
}

test "a sheet needs its headings and a carton" {
  expect refusal("") == "The sheet is empty."
  expect refusal(headings) == "There are no cartons under the headings."
  expect refusal("carton,glue,press,shift\n1,A,1,D").starts_with("There's no “mold” column.")
}

test "a sheet is taken up to the limits, and no further" {
  expect refusal(numbered_sheet(2000, 77)) == "accepted"
  expect refusal(numbered_sheet(2001, 1)).starts_with("This page can take 2,000 cartons.")
  expect refusal(numbered_sheet(100, 78)).starts_with("There are 81 different")
}

test "too many cartons are refused before any value is, and rows past the first extra one aren't read" {
  too_many = "This page can take 2,000 cartons. Try a shorter period."
  expect refusal(numbered_sheet(2001, 1).replace("\n0,G0", "\n0,?")) == too_many
  expect refusal("{numbered_sheet(2001, 1)}\n{headings}") == too_many
  expect refusal("{numbered_sheet(2000, 1)}\n{headings}").starts_with("Line 2002 repeats the")
}

fn dated_sheet(cartons: Int, conditions: Int, dates: Int) -> Text {
  rows = List.filled_by(cartons, at => {
    "{at},G{at % (conditions - 3)},1,x,Day,2027-01-{(at % dates + 1).zero_pad(2)}"
  })

  "carton,glue,press,mold,shift,date\n{rows.join("\n")}"
}

test "a sheet with many dates is taken up to its own limit, and no further" {
  (cartons, conditions, dates) = each((1000, 50, 31), (625, 80, 31), (2000, 25, 31), (2000, 80, 14))
  expect refusal(dated_sheet(cartons, conditions, dates)) == "accepted"
  expect refusal(dated_sheet(cartons + 1, conditions, dates)) != "accepted"
  expect refusal(dated_sheet(1000, 51, 15))
    == "With 51 conditions and more than 14 dates, this page can take 980 cartons. Try a shorter period, or remove the date column."
}

// Each column's cells, with several spellings of one value, and several unknowns.
const cell_choices: List<List<Str>> = [
  ["A", "a", "Glue A", "B", "?"],
  ["1", "Press 1", "2"],
  ["n/a", "N/A", "?", "x", ""],
  ["Day", "day shift", "Night"],
  ["", "2027-01-04", "2027-01-05 06:30", "Mon"],
  [",", "5,0", "5,2", ",1", "5,6"],
]

test "later rows are read just as they would be at the end of one longer sheet" {
  var rng = random.new(each(0..20))
  for _ in 0..100 {
    // A column mostly keeps to one cell, or else hardly any sheet would be accepted.
    usual = cell_choices.map(cells => cells[rng.below(cells.size)])
    rows = List.filled_by(2 + rng.below(3), at => {
      id = if rng.chance(0.1) { "c0" } else { "C{at}" }
      cells = List.filled_by(usual.size, column => {
        choices = cell_choices[column]
        if rng.chance(0.7) { usual[column] } else { choices[rng.below(choices.size)] }
      })

      "{id},{cells.join(",")}"
    })

    top = "carton,glue,press,mold,shift,date,tested,peeled\n"
    cut = 1 + rng.below(rows.size - 1)
    first = read(top + rows[..cut].join("\n")) catch _ { continue }

    // An undated sheet doesn't use the date column.
    whole = (if first.cartons[0].date is none { top.replace("date", "day") } else { top })
      + rows.join("\n")
    later = top + rows[cut..].join("\n")
    if refusal(whole) == "accepted" {
      rest = read_after(first.cartons, later)
      expect first.cartons + rest.cartons == read(whole).cartons
      expect first.samples + rest.samples == read(whole).samples
    } else {
      expect refusal_after(first.cartons, later) != "accepted"
    }
  }
}

test "a later row takes the sheet's spelling of each value" {
  earlier = read("{headings}C1,G-1,4,N/A,Night").cartons
  expect read_after(earlier, "{headings}C2,g-1,Press 4,n/a,night shift").cartons
    == [Carton { ..earlier[0], id: "C2" }]
}

test "a later row that doesn't fit the sheet is refused, with its own line" {
  earlier = read("{headings}C1,A,1,?,D").cartons
  no_mold = "needs “?” for its mold, since this sheet doesn't record that."
  rows: List<(Str, Text)> = [
    ("c1,A,1,?,D", "has carton c1, which is already on the sheet."),
    ("C2,n/a,1,?,D", "has an unknown glue, “n/a”. {advice}"),
    ("C2,A,1,x,D", no_mold),
    ("C2,A,1,n/a,D", no_mold),
    ("C2,A,1,,D", no_mold),
  ]

  for (row, reason) in rows {
    expect refusal_after(earlier, headings + row) == "Line 2 {reason}"
  }
}

test "an old save with an unknown in some cartons takes real values, but no more unknowns" {
  earlier = sheet_of(["?1xD", "A1xD"])
  expect read_after(earlier, "{headings}3,a,1,x,D").cartons == [Carton { ..earlier[1], id: "3" }]
  expect refusal_after(earlier, "{headings}3,?,1,x,D")
    == "Line 2 has an unknown glue, “?”. {advice}"
}

test "so does an old save that spells one unknown in two ways" {
  mold_of = ["n/a", "N/A"]
  earlier = List.filled_by(2, at => Carton { ..sheet_of(["A1xD", "A1xD"])[at], mold: mold_of[at] })
  expect refusal_after(earlier, "{headings}3,A,1,x,D") == "accepted"
  expect refusal_after(earlier, "{headings}3,A,1,n/a,D")
    == "Line 2 has an unknown mold, “n/a”. {advice}"
}

test "a dated sheet needs the later rows' dates" {
  earlier = read(dated_sheet(1, 4, 1)).cartons
  how = "This sheet is dated, so each carton needs a real day in a “date” column, like 2027-01-04."
  top = "carton,glue,press,mold,shift,date\n"
  expect refusal_after(earlier, "{each(headings, top)}C2,A,1,x,D,") == "Line 2 has no date. {how}"
  expect refusal_after(earlier, "{top}C2,A,1,x,D,n/a") == "Line 2 has “n/a” for its date. {how}"
}

test "an undated sheet names the later rows' date column as unused" {
  reading = read_after(sheet_of(["A1xD"]), with_dates(["2027-01-04"]))
  expect reading.cartons[0].date is none and reading.unused_columns == ["Date"]
  expect read_after(
    sheet_of(["A1xD"]),
    "carton,glue,press,mold,shift,date,date\n2,A,1,x,D",
  ).unused_columns == ["date", "date"]
}

// Reads the sheet's last row after its others.
fn refusal_of_last_row(text: Str) -> Text {
  lines = text.lines()
  earlier = read(lines[..lines.size - 1].join("\n")).cartons
  refusal_after(earlier, "{lines[0]}\n{lines[lines.size - 1]}")
}

test "each limit on size counts the earlier cartons too" {
  for text in [
    numbered_sheet(2000, 1), numbered_sheet(77, 77), dated_sheet(31, 4, 31),
    dated_sheet(1000, 50, 15),
  ] {
    expect refusal_of_last_row(text) == "accepted"
  }

  how = "That includes those already on the sheet, so add fewer, or start a new investigation."
  expect refusal_of_last_row(numbered_sheet(2001, 1)) == "This page can take 2,000 cartons. {how}"
  expect refusal_of_last_row(numbered_sheet(78, 78))
    == "There are 81 different glues, presses, molds and shifts, and this page can compare 80. {how}"
  expect refusal_of_last_row(dated_sheet(31, 4, 31) + "\nC,G0,1,x,Day,2027-02-01")
    == "There are 32 different dates, and this page can compare 31. {how}"
  for text in [dated_sheet(1001, 50, 15), dated_sheet(1500, 50, 14) + "\nC,G0,1,x,Day,2027-02-01"] {
    expect refusal_of_last_row(text)
      == "With 50 conditions and more than 14 dates, this page can take 1,000 cartons. {how}"
  }
}

test "no text makes the reader panic" (text: Text) {
  _ = refusal(text)
  _ = refusal(headings + text)
  _ = refusal_after(sheet_of(["A1?D"]), headings + text)
  _ = refusal(with_dates([text, "2027-01-04{text}"][each(0, 1)..]))
  _ = refusal(with_dates(["2027-01-04 06:30{text}"]))
}
