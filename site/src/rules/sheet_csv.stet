// Reads a production sheet from a CSV file, or from cells that were copied out of a spreadsheet.
import csv
import time { Date }
import unicode
import ./evidence { Sample, max_pairs }
import ./reading/columns { Column, are_headings, column_of, find_columns, name_unused }
import ./reading/dates { parse_date }
import ./reading/refusals { Unreadable }
import ./reading/stray_quotes { may_hide_a_row }
import ./reading/values { Spellings, is_unknown, spellings_of }
import ./sheet { Carton, Factor, are_distinct, dates_of }

// Every pair of conditions is tried on every carton, so a larger sheet would make the page slow.
pub const max_cartons = 2000
pub const max_conditions = 80

pub const max_dates = 31

// Every two dates make a spell of each condition, which is tried on every carton too. So with more
// than this many dates, there's a limit on the cartons times the conditions.
const few_dates = 14
const max_cartons_by_conditions = 1000 * 50

// `samples` has the results that were already on the sheet.
pub data Reading { cartons: List<Carton>, samples: List<Sample>, unused_columns: List<Text> }

type Purpose = new_sheet | addition

table size_advice(purpose: Purpose) -> Str {
  :new_sheet => "Try a shorter period."
  :addition  => "That includes those already on the sheet, so add fewer, or start a new investigation."
}

table dated_size_advice(purpose: Purpose) -> Str {
  :new_sheet => "Try a shorter period, or remove the date column."
  :addition  => size_advice(:addition)
}

table day_advice(purpose: Purpose) -> Str {
  :new_sheet => "Write each date as a real day, like 2027-01-04, or else remove the date column."
  :addition  => "This sheet is dated, so each carton needs a real day in a “date” column, like 2027-01-04."
}

// One row's cells, with the line that it's on.
data Row { line: Int, cells: Map<Column, Text> }

pub fn read(text: Str) -> Reading fails Unreadable {
  // This is what an investigation and its guarantees need of a sheet.
  claim if succeeds {
    not result.cartons.is_empty() and are_distinct(result.cartons)
  }

  claim if succeeds {
    every sample in result.samples { result.cartons.has(sample.carton) }
  }

  claim if succeeds { unknowns_tell_none_apart(result.cartons) }
  claim if succeeds { are_dated_alike(result.cartons) }

  read_after([], text)
}

// An unknown never tells two cartons apart, so none is released for having one.
pub spec fn unknowns_tell_none_apart(cartons: [Carton]) -> Bool {
  every factor in Factor.all {
    every carton in cartons {
      not is_unknown(carton.value(factor))
        or every other in cartons { other.value(factor) == carton.value(factor) }
    }
  }
}

// Nor can a carton slip out of a spell for lack of a date.
pub spec fn are_dated_alike(cartons: [Carton]) -> Bool {
  cartons.all(it => it.date is none) or cartons.all(it => it.date is not none)
}

// Reads cartons as the later rows of a sheet that has `earlier`, and returns just the new ones.
pub fn read_after(earlier: [Carton], text: Str) -> Reading fails Unreadable {
  claim if succeeds { not result.cartons.is_empty() }
  claim if succeeds {
    every sample in result.samples { result.cartons.has(sample.carton) }
  }

  // The longer sheet keeps each of these rules that the shorter one did.
  claim if succeeds and are_distinct(earlier) { are_distinct(earlier + result.cartons) }
  claim if succeeds and are_dated_alike(earlier) { are_dated_alike(earlier + result.cartons) }
  claim if succeeds and unknowns_tell_none_apart(earlier) {
    unknowns_tell_none_apart(earlier + result.cartons)
  }

  (rows, unused_columns) = read_rows(earlier, text) catch csv.ParseError(problem) {
    fail Unreadable { message: "Line {problem.line} can't be read: {problem.kind.message()}." }
  }

  if rows.is_empty() {
    fail Unreadable { message: "There are no cartons under the headings." }
  }

  var reading = Reading { cartons: [], samples: [], unused_columns }
  var ids = Set<Text>(), spellings = spellings_of(earlier)
  earlier_ids = Set.of(earlier.map(carton => unicode.name_key(carton.id)))
  purpose = purpose_after(earlier)
  unrecorded = if purpose == :new_sheet { find_unrecorded(rows) } else { unrecorded_on(earlier) }
  is_dated = if purpose == :new_sheet {
    not is_never_recorded(:date, rows)
  } else {
    earlier[0].date is not none
  }

  for done, row in rows {
    invariant reading.cartons.size == done and are_distinct(reading.cartons)
    invariant every seen in reading.cartons { ids.has(unicode.name_key(seen.id)) }
    invariant every seen in reading.cartons { not earlier_ids.has(unicode.name_key(seen.id)) }
    invariant every seen in reading.cartons { is_known_or_unrecorded(seen, unrecorded) }
    invariant every seen in reading.cartons { (seen.date is not none) == is_dated }

    carton = row.carton(unrecorded, is_dated, purpose, edit spellings)
    id = unicode.name_key(carton.id)
    if earlier_ids.has(id) {
      row.refuse("has carton {carton.id}, which is already on the sheet.")
    }

    if not ids.add(id) { row.refuse("repeats carton {carton.id}.") }
    if row.sample(carton) is some(sample) { reading.samples.push(sample) }
    reading.cartons.push(carton)
  }

  check_size(earlier + reading.cartons, purpose)
  reading
}

fn purpose_after(earlier: [Carton]) -> Purpose {
  if earlier.is_empty() { :new_sheet } else { :addition }
}

fn check_size(cartons: [Carton], purpose: Purpose) {
  conditions = count_conditions(cartons)
  if conditions > max_conditions {
    fail Unreadable {
      message: "There are {conditions} different glues, presses, molds and shifts, and this page can compare {max_conditions}. {size_advice(purpose)}",
    }
  }

  dates = dates_of(cartons).size
  advice = dated_size_advice(purpose)
  if dates > max_dates {
    fail Unreadable {
      message: "There are {dates.with_commas()} different dates, and this page can compare {max_dates}. {advice}",
    }
  }

  if dates > few_dates and cartons.size * conditions > max_cartons_by_conditions {
    most = (max_cartons_by_conditions / conditions).with_commas()
    fail Unreadable {
      message: "With {conditions} conditions and more than {few_dates} dates, this page can take {most} cartons. {advice}",
    }
  }
}

// Listing them with `conditions_of` would be slow for a sheet that's far over the limit.
fn count_conditions(cartons: [Carton]) -> Int {
  Factor.all.sum(factor => Set.of(cartons.map(carton => carton.condition(factor))).size)
}

fn read_rows(earlier: [Carton], text: Str) -> (List<Row>, List<Text>) {
  separator = csv.guess_separator(text)
  repaired = csv.repair(text, separator)
  var reader = csv.reader(repaired, separator)
  if not next_row(edit reader, separator) { fail Unreadable { message: "The sheet is empty." } }
  headings = reader.row.map(heading => Text(unicode.trim(heading)))

  // The earlier cartons can't be given dates, so an undated sheet stays undated.
  is_undated = earlier.first() is some(first) and first.date is none
  places = find_columns(headings, Column.all.filter(column => not (is_undated and column == :date)))
  var rows = List<Row>(), filled = Set<Int>()
  while next_row(edit reader, separator) {
    cells = reader.row.map(cell => Text(unicode.trim(cell)))
    if cells.all(cell => cell.is_empty()) { continue }
    row = Row {
      line: reader.line,
      cells: Map.of(places, ((column, at)) => (column, cells.get(at) else "")),
    }

    // The rows under a second set of headings may have their columns in another order.
    if are_headings(cells) {
      row.refuse(
        "repeats the headings. Take it out, and check that the rows under it have their columns in the same order as those above."
      )
    }

    // A stray separator would put every later value under the wrong heading.
    if cells[min(headings.size, cells.size)..].any(cell => not cell.is_empty()) {
      row.refuse("has more cells than there are headings.")
    }

    if earlier.size + rows.size >= max_cartons {
      fail Unreadable {
        message: "This page can take {max_cartons.with_commas()} cartons. {size_advice(purpose_after(earlier))}",
      }
    }

    for at, cell in cells {
      if not cell.is_empty() { _ = filled.add(at) }
    }

    rows.push(row)
  }

  (rows, name_unused(headings, places.map(((_, at)) => at), filled))
}

// Reads the next row, as `reader.next` does, but refuses one that may have another inside it.
fn next_row(edit reader: csv.Reader, separator: csv.Separator) -> Bool {
  if not reader.next() { return false }
  if may_hide_a_row(reader.row, separator) {
    fail Unreadable {
      message: "Line {reader.line} has a quotation mark that runs on into the next row. If it's a ditto mark, write out what it stands for. If it's a note, put it on one line.",
    }
  }

  true
}

// Whether the column is empty in every row, or has the same unknown in every row.
fn is_never_recorded(column: Column, rows: [Row]) -> Bool {
  cells = rows.map(row => row.cell(column))
  is_unknown(cells[0]) and Set.of(cells.map(unicode.name_key)).size == 1
}

// The factors that are never recorded, each with its first row's spelling.
fn find_unrecorded(rows: [Row]) -> Map<Factor, Text> {
  var found = Map<Factor, Text>()
  for factor in Factor.all {
    column = column_of(factor)
    if is_never_recorded(column, rows) { found[factor] = rows[0].cell(column) }
  }

  found
}

// The same, of a sheet that has been read. An old save may have an unknown in only some cartons.
fn unrecorded_on(cartons: [Carton]) -> Map<Factor, Text> {
  var found = Map<Factor, Text>()
  for factor in Factor.all {
    value = cartons[0].value(factor)
    if is_unknown(value) and cartons.all(it => it.value(factor) == value) { found[factor] = value }
  }

  found
}

spec fn is_known_or_unrecorded(carton: Carton, unrecorded: Map<Factor, Text>) -> Bool {
  every factor in Factor.all {
    match unrecorded.get(factor) {
      some(unknown) => carton.value(factor) == unknown
      none => not is_unknown(carton.value(factor))
    }
  }
}

fn Row.refuse(self, reason: Str) -> never { fail Unreadable { message: "Line {@line} {reason}" } }

fn Row.cell(self, column: Column) -> Str { @cells.get(column) else "" }

// An unknown would pass for a value of its own, and its carton be released whatever it really had.
fn Row.value(
  self,
  factor: Factor,
  unrecorded: Map<Factor, Text>,
  edit spellings: Spellings,
) -> Text {
  cell = @cell(column_of(factor))
  if unrecorded.get(factor) is some(unknown)
      and unicode.name_key(cell) != unicode.name_key(unknown) {
    @refuse("needs “{unknown}” for its {factor.name}, since this sheet doesn't record that.")
  }

  advice = "Fill it in, or else take the row out and hold that carton by hand."
  if cell.is_empty() {
    hint = if unrecorded.has(factor) {
      " If it's never recorded, put n/a in every row."
    } else {
      ""
    }

    @refuse("has no {factor.name}. {advice}{hint}")
  }

  if unrecorded.get(factor) is some(unknown) { return unknown }
  if is_unknown(cell) { @refuse("has an unknown {factor.name}, “{cell}”. {advice}") }
  spellings.usual(factor, cell)
}

fn Row.date(self, purpose: Purpose) -> Date {
  cell = @cell(:date)
  advice = day_advice(purpose)
  if cell.is_empty() { @refuse("has no date. {advice}") }
  parse_date(cell) else @refuse("has “{cell}” for its date. {advice}")
}

fn Row.carton(
  self,
  unrecorded: Map<Factor, Text>,
  is_dated: Bool,
  purpose: Purpose,
  edit spellings: Spellings,
) -> Carton {
  claim if succeeds { is_known_or_unrecorded(result, unrecorded) }
  claim if succeeds { (result.date is not none) == is_dated }

  if @cell(:carton).is_empty() { @refuse("has no carton.") }
  Carton {
    id: @cell(:carton),
    glue: @value(:glue, unrecorded, edit spellings),
    press: @value(:press, unrecorded, edit spellings),
    mold: @value(:mold, unrecorded, edit spellings),
    shift: @value(:shift, unrecorded, edit spellings),
    date: if is_dated { @date(purpose) } else { none },
  }
}

fn Row.pairs(self, column: Column) -> Int? {
  if @cell(column).is_empty() { return none }
  if @cell(column).to_int() is some(count) and 0 <= count <= max_pairs { return count }
  @refuse(
    "has “{@cell(column)}” for {column.name}, which should be a number of pairs from 0 to {max_pairs}."
  )
}

// No pairs tested, or none returned, says nothing about a carton.
fn Row.sample(self, carton: Carton) -> Sample? {
  match (@pairs(:tested), @pairs(:peeled)) {
    (none | some(0), none | some(0)) => none
    (some(_), none) => @refuse("says that pairs were tested, but not how many peeled.")
    (none, some(peeled)) => Sample { carton, tested: none, peeled }
    (some(tested), some(peeled)) => {
      if peeled > tested { @refuse("has more pairs peeled than tested.") }
      Sample { carton, tested, peeled }
    }
  }
}
