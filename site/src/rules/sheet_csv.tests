import random
import ./evidence { PairCount }
import ./examples { Recipe, sheet_from, sheet_of }
import ./reading/cells { headings, refusal, refusal_after, with_dates }

test "any sheet and its results read back, whatever the order of the columns" (
  first: Recipe,
  others: [Recipe],
  results: [(PairCount, u16)?],
  seed: u32,
) {
  cartons = sheet_from(first, others)
  var order = List.filled_by(7, at => at), rng = random.new(seed)
  rng.shuffle(edit order)
  separator = [",", ";", "\t"][rng.below(3)]
  var rows: List<List<Text>> = [["carton", "glue", "press", "mold", "shift", "tested", "peeled"]]
  var samples = List<Sample>()
  for at, carton in cartons {
    var cells: List<Text> = [
      carton.id,
      carton.glue,
      carton.press,
      carton.mold,
      carton.shift,
      "",
      "",
    ]
    if results.get(at) is some(some((tested, drawn))) {
      peeled = Int(drawn) % (tested + 1)
      samples.push(Sample { carton, tested, peeled })
      (cells[5], cells[6]) = ("{tested}", "{peeled}")
    }

    rows.push(cells)
  }

  text = rows.map(cells => order.map(at => cells[at]).join(separator)).join("\n")
  expect read(text) == Reading { cartons, samples, unused_columns: [] }
}

// Each column's cells, with several spellings of one value, and several unknowns.
const cell_choices: List<List<Str>> = [
  ["A", "a", "Glue A", "B", "?"],
  ["1", "Press 1", "2"],
  ["n/a", "N/A", "?", "x", ""],
  ["Day", "day shift", "Night"],
  ["", "2027-01-04", "2027-01-05 06:30", "Mon"],
  [",", "5,0", "5,2", ",1", "5,6"],
]

test "later rows are read just as they would be at the end of one longer sheet" {
  var rng = random.new(each(0..20))
  for _ in 0..100 {
    // A column mostly keeps to one cell, or else hardly any sheet would be accepted.
    usual = cell_choices.map(cells => cells[rng.below(cells.size)])
    rows = List.filled_by(2 + rng.below(3), at => {
      id = if rng.chance(0.1) { "c0" } else { "C{at}" }
      cells = List.filled_by(usual.size, column => {
        choices = cell_choices[column]
        if rng.chance(0.7) { usual[column] } else { choices[rng.below(choices.size)] }
      })

      "{id},{cells.join(",")}"
    })

    top = "carton,glue,press,mold,shift,date,tested,peeled\n"
    cut = 1 + rng.below(rows.size - 1)
    first = read(top + rows[..cut].join("\n")) catch _ { continue }

    // An undated sheet doesn't use the date column.
    whole = (if first.cartons[0].date is none { top.replace("date", "day") } else { top })
      + rows.join("\n")
    later = top + rows[cut..].join("\n")
    if refusal(whole) == "accepted" {
      rest = read_after(first.cartons, later)
      expect first.cartons + rest.cartons == read(whole).cartons
      expect first.samples + rest.samples == read(whole).samples
    } else {
      expect refusal_after(first.cartons, later) != "accepted"
    }
  }
}

test "no text makes the reader panic" (text: Text) {
  _ = refusal(text)
  _ = refusal(headings + text)
  _ = refusal_after(sheet_of(["A1?D"]), headings + text)
  _ = refusal(with_dates([text, "2027-01-04{text}"][each(0, 1)..]))
  _ = refusal(with_dates(["2027-01-04 06:30{text}"]))
}
