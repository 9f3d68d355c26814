import random
import ../examples { sheet_of }
import ../sheet { Carton }
import ../sheet_csv { read, read_after }
import ./cells { refusal, refusal_after }

test "columns are found by their headings, in any order, case or usual wording" {
  reading =
    read("\u{feff}Shift;Mould;Weekday;Carton #;Glue_Batch;Press No.\r\nDay;M1;Mon;C1;G1;2\r\n")
  expect reading.cartons == [Carton { id: "C1", glue: "G1", press: "2", mold: "M1", shift: "Day" }]
  expect reading.unused_columns == ["Weekday"]
}

test "a second round of results under the same headings is refused" {
  expect refusal("carton,glue,press,mold,shift,tested,peeled,tested,peeled\n1,A,1,x,D,5,0,5,3")
    == "There's more than one “tested” column. Combine them, or rename the ones to leave out."
}

test "a column with no heading is named by its place, unless it's empty" {
  expect read("carton,glue,press,mold,shift,,,\n1,A,1,x,D,5,3,").unused_columns
    == ["column 6", "column 7"]
}

const extra_headings: [Str] = ["", "notes", "id", "adhesive", "Carton", "MOLD", "shift", "peeled"]

test "every column is read or is named as unused, or else the sheet is refused" (
  extras: [(u8, u8)],
) {
  var names: List<Text> = ["carton", "glue", "press", "mold", "shift", "tested", "peeled"]
  for (pick, place) in extras[..min(extras.size, 3)] {
    names.insert(Int(place) % (names.size + 1), extra_headings[Int(pick) % extra_headings.size])
  }

  text = "{names.join(",")}\n{List.filled(names.size, "1").join(",")}"
  is_ambiguous = Column.all.any(column => names.count(it => it.lower_ascii() == column.name) > 1)
  if is_ambiguous {
    expect read(text) fails Unreadable { .. }
  } else {
    expect read(text).unused_columns.size == names.size - 7
  }
}

// Each list has ways to head one of the five columns. Joining two files leaves a byte-order mark.
const heading_choices: List<List<Str>> = [
  ["carton", "Carton No.", "Carton #", "BOX", "id", "\u{feff}carton"],
  ["glue", " Glue_Batch ", "Adhesive", "\u{feff}Glue lot"],
  ["press", "Press No.", "PRESS ID"],
  ["mold", "Mould", "mold_id"],
  ["shift", "Shift"],
]

test "a row becomes one carton, unless it has all five headings, and then it's refused" (
  seed: u32,
) {
  var rng = random.new(seed)
  separator = [",", ";", "\t", ", "][rng.below(4)]
  var lines: List<Text> = ["carton,glue,press,mold,shift,notes".replace(",", separator)]
  var ids = List<Text>(), repeats = List<Int>()
  for line in 2..=2 + rng.below(4) {
    var cells = heading_choices.map(ways => Text(ways[rng.below(ways.size)]))
    if rng.chance(0.3) {
      cells.extend(["notes", "tested", ""][..rng.below(4)].map(it => Text(it)))
      rng.shuffle(edit cells)
      repeats.push(line)
    } else {
      // Even a carton whose other cells all read like headings isn't a row of them.
      cells[0] = "C{line}"
      cells.push(["", "peeled", "mold"][rng.below(3)])
      ids.push(cells[0])
    }

    lines.push(cells.join(separator))
  }

  (earlier, text) = (sheet_of(["A1xD"])[..rng.below(2)], lines.join("\n"))
  if repeats.first() is some(line) {
    expect refusal_after(earlier, text).starts_with("Line {line} repeats the headings.")
  } else {
    expect read_after(earlier, text).cartons.map(it => it.id) == ids
  }
}
