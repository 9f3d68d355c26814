import random
import ../sheet_csv { read }
import ./cells { refusal }
import ./refusals { Unreadable }

test "ditto marks don't swallow a carton" {
  rows = ["carton,glue,press,mold,shift,notes", "1,A,1,x,D,damp", `2,A,1,x,D,"`, `3,A,1,x,D,"`]
  expect refusal(rows.join("\n").replace(",", each(",", "\t")))
    == "Line 3 has a quotation mark that runs on into the next row. If it's a ditto mark, write out what it stands for. If it's a note, put it on one line."
}

const spaced_sheet = """
  notes, carton, glue, press, mold, shift, tested, peeled
  damp, C-1, A, 1, M1, Day, 5, 0
  ", C-2, B, 1, M1, Day, 5, 3
  ", C-3, A, 2, M2, Day, 5, 0
  """

const short_note = "\"Damp, cold.\nSee the log.\""

test "nor do they if the separators have spaces after them" {
  text = spaced_sheet.replace(",", each(",", ";", "\t", "|"))
  expect refusal(text).starts_with("Line 3 has a quotation mark that runs on into the next row.")
  reading = read(text.replace(`"`, each("damp", short_note)))
  expect reading.cartons.map(it => it.id) == ["C-1", "C-2", "C-3"]
  expect reading.samples.map(it => it.peeled) == [0, 3, 0]
}

const stray_quotes: [Str] = [`"`, `"rush`, `9"`]

// It's quoted properly, and has as many commas as a row.
const long_note = "\"Toe, heel, \"\"arch\"\", side, and edge.\nSee Jo; or Al, today.\""

test "every row gives a carton, or else the sheet is refused for a stray quotation mark" (
  seed: u32,
) {
  var rng = random.new(seed)
  var rows: List<List<Text>> = [["carton", "glue", "press", "mold", "shift"]]
  for id in 1..=3 { rows.push(["{id}", "A", "1", "x", "D"]) }
  for _ in 0..rng.below(4) {
    place = rng.below(rows[0].size + 1)
    rows[0].insert(place, "notes")
    for at in 1..=3 {
      rows[at].insert(place, ["", "ok", short_note, long_note][rng.below(4)])
    }
  }

  strays = rng.below(4)
  for _ in 0..strays {
    (row, column) = (1 + rng.below(3), rng.below(rows[0].size))
    rows[row][column] = stray_quotes[rng.below(3)]
  }

  separator = [",", ";", "\t"][rng.below(3)]
  text = rows.map(cells => cells.join(separator)).join("\n")

  // The long note can't be told from a hidden row if two of its row's lines have five cells.
  is_ambiguous = separator == "," and rows.any(cells => {
    cells.has(long_note) and cells.join(",").lines().count(it => it.split(',').list().size >= 5) > 1
  })

  if strays == 0 and is_ambiguous {
    expect refusal(text).contains("has a quotation mark that runs on into the next row.")
  } else if strays == 0 or refusal(text) == "accepted" {
    expect read(text).cartons.size == 3
  }
}

test "a note with a row's worth of commas is only refused if a second line could be a row" {
  top = "carton,glue,press,mold,shift,notes\n1,A,1,x,D,"
  expect refusal(top + long_note) == "accepted"
  expect refusal("{top}\"Damp.\nToe, heel, arch, side, edge.\"")
    .starts_with("Line 2 has a quotation")
}

test "a ditto mark doesn't hide a row from the headings, after a short row, or when it's cut short" {
  (rows, line) = each(
    (`"/1,A,1,x,D,"/2,A,1,x,D`, 1),
    (`notes,by/1,A,1,x,D,"/2,A,1,",D`, 2),
    (`notes,tested,peeled/1,A,1,x,D,",5,3/2,A,"`, 2),
  )
  expect refusal("carton,glue,press,mold,shift,{rows.replace("/", "\n")}")
    .starts_with("Line {line} has a quotation mark that runs on into the next row.")
}

test "two ditto marks never hide a row, wherever they are and however the sheet is laid out" {
  var rng = random.new(each(0..20))
  for _ in 0..200 {
    var names: List<Text> = ["carton", "glue", "press", "mold", "shift"]
    for _ in 0..rng.below(7) {
      names.insert(if rng.chance(0.5) { names.size } else { rng.below(names.size + 1) }, "notes")
    }

    var rows: List<List<Text>> = [names]
    for id in 1..=3 {
      var cells = names.map(name => if name == "carton" { "C{id}" } else { "x" })

      // A row that's typed by hand may leave off its last notes.
      while names[cells.size - 1] == "notes" and rng.chance(0.6) { _ = cells.pop() }
      rows.push(cells)
    }

    for row in rng.sample([0, 1, 2, 3], 2) {
      column = rng.below(rows[row].size)
      rows[row][column] = `"`
    }

    separator = [",", ";", "\t", "|"][rng.below(4)] + ["", " ", "  "][rng.below(3)]

    // A mark after a space opens no cell, so one is tried without the space too.
    spaced = rows.map(cells => cells.join(separator)).join(["\n", "\r\n", "\r"][rng.below(3)])
    text = if rng.chance(0.8) { spaced.replace(`  "`, `"`).replace(` "`, `"`) } else { spaced }
    expect read(text) fails Unreadable { .. }
  }
}

test "a short note of two lines is accepted in any column of a wide sheet" {
  (at, separator) = (each(0..=11), each(",", ";", "\t"))
  var names: List<Text> =
    "carton glue press mold shift a b c d e f".words().list().map(it => Text(it))
  var cells = names.map(_ => Text("1"))
  names.insert(at, "notes")
  cells.insert(at, short_note)
  expect read("{names.join(separator)}\n{cells.join(separator)}").cartons.size == 1
}
