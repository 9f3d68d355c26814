// Makes a carton of each row, and a sample of any result that it has.
import time { Date }
import unicode
import ../evidence { Sample, max_pairs }
import ../sheet { Carton, Factor, are_distinct }
import ./columns { Column, column_of }
import ./dates { parse_date }
import ./requirements { Requirements }
import ./rows { Row }
import ./values { Spellings, is_unknown, spellings_of }

// Refuses the first row that has a mistake. No carton may repeat one of `earlier`, and each value
// takes the spelling that it has there.
pub fn read_cartons(
  rows: [Row],
  earlier: [Carton],
  requirements: Requirements,
) -> (List<Carton>, List<Sample>) {
  claim if succeeds { result.0.size == rows.size }
  claim if succeeds and are_distinct(earlier) { are_distinct(earlier + result.0) }
  claim if succeeds {
    (every carton in result.0 { requirements.are_met_by(carton) })
      and every sample in result.1 { result.0.has(sample.carton) }
  }

  var reader = CartonReader { requirements, spellings: spellings_of(earlier) }
  var cartons = List<Carton>(), samples = List<Sample>(), ids = Set<Text>()
  earlier_ids = Set.of(earlier.map(carton => unicode.name_key(carton.id)))
  for row in rows {
    invariant every seen in cartons { ids.has(unicode.name_key(seen.id)) }

    carton = reader.carton(row)
    id = unicode.name_key(carton.id)
    if earlier_ids.has(id) {
      row.refuse("has carton {carton.id}, which is already on the sheet.")
    }

    if not ids.add(id) { row.refuse("repeats carton {carton.id}.") }
    if sample_in(row, carton) is some(sample) { samples.push(sample) }
    cartons.push(carton)
  }

  (cartons, samples)
}

type CartonReader { requirements: Requirements, spellings: Spellings }

fn CartonReader.carton(edit self, row: Row) -> Carton {
  claim identical(@requirements, old @requirements)
  claim if succeeds { @requirements.are_met_by(result) }

  if row.cell(:carton).is_empty() { row.refuse("has no carton.") }
  Carton {
    id: row.cell(:carton),
    glue: @value(row, :glue),
    press: @value(row, :press),
    mold: @value(row, :mold),
    shift: @value(row, :shift),
    date: @date(row),
  }
}

const fill_it_in = "Fill it in, or else take the row out and hold that carton by hand."

// An unknown would pass for a value of its own, and its carton be released whatever it really had.
fn CartonReader.value(edit self, row: Row, factor: Factor) -> Text {
  cell = row.cell(column_of(factor))
  if @requirements.never_recorded.get(factor) is some(unknown) {
    if unicode.name_key(cell) != unicode.name_key(unknown) {
      row.refuse("needs “{unknown}” for its {factor.name}, since this sheet doesn't record that.")
    }

    if cell.is_empty() {
      row.refuse("has no {factor.name}. {fill_it_in} If it's never recorded, put n/a in every row.")
    }

    return unknown
  }

  if cell.is_empty() { row.refuse("has no {factor.name}. {fill_it_in}") }
  if is_unknown(cell) {
    row.refuse("has an unknown {factor.name}, “{cell}”. {fill_it_in}")
  }

  @spellings.usual(factor, cell)
}

fn CartonReader.date(self, row: Row) -> Date? {
  if not @requirements.is_dated { return none }
  (cell, advice) = (row.cell(:date), @requirements.advice.bad_date[..])
  if cell.is_empty() { row.refuse("has no date. {advice}") }
  parse_date(cell) else row.refuse("has “{cell}” for its date. {advice}")
}

// No pairs tested, or none returned, says nothing about a carton.
fn sample_in(row: Row, carton: Carton) -> Sample? {
  match (pairs_in(row, :tested), pairs_in(row, :peeled)) {
    (none | some(0), none | some(0)) => none
    (some(_), none) => row.refuse("says that pairs were tested, but not how many peeled.")
    (none, some(peeled)) => Sample { carton, tested: none, peeled }
    (some(tested), some(peeled)) => {
      if peeled > tested { row.refuse("has more pairs peeled than tested.") }
      Sample { carton, tested, peeled }
    }
  }
}

fn pairs_in(row: Row, column: Column) -> Int? {
  cell = row.cell(column)
  if cell.is_empty() { return none }
  if cell.to_int() is some(count) and 0 <= count <= max_pairs { return count }
  row.refuse(
    "has “{cell}” for {column.name}, which should be a number of pairs from 0 to {max_pairs}."
  )
}
