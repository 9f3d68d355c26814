// Reads a production sheet from a CSV file, or from cells that were copied out of a spreadsheet.
import csv
import time { Date, TimeOfDay }
import unicode
import ./evidence { Sample, max_pairs }
import ./sheet { Carton, Condition, Factor, are_distinct, conditions_of, dates_of }

// Every pair of conditions is tried on every carton, so a larger sheet would make the page slow.
pub const max_cartons = 2000
pub const max_conditions = 80

pub const max_dates = 31

// Every two dates make a spell of each condition, which is tried on every carton too. So with more
// than this many dates, there's a limit on the cartons times the conditions.
const few_dates = 14
const max_cartons_by_conditions = 1000 * 50

// `samples` has the results that were already on the sheet.
pub data Reading { cartons: List<Carton>, samples: List<Sample>, unused_columns: List<Text> }

// `message` says what's wrong, in words for the person who made the sheet.
pub data Unreadable { message: Text }

table Column | headings: [Str] {
  carton     | ["carton", "carton id", "carton no", "carton number", "box", "id"]
  glue       | ["glue", "glue batch", "glue lot", "adhesive", "adhesive batch"]
  press      | ["press", "press id", "press no", "press number"]
  mold       | ["mold", "mould", "mold id", "mould id", "mold no", "mould no"]
  shift      | ["shift"]
  date       | ["date"]
  tested     | ["tested", "pairs tested"]
  peeled     | ["peeled", "pairs peeled"]
}

fn Column.is_optional(self) -> Bool { self is :date | :tested | :peeled }

table column_of(factor: Factor) -> Column {
  :glue  => :glue
  :press => :press
  :mold  => :mold
  :shift => :shift
}

type Purpose = new_sheet | addition

table size_advice(purpose: Purpose) -> Str {
  :new_sheet => "Try a shorter period."
  :addition  => "That includes those already on the sheet, so add fewer, or start a new investigation."
}

table dated_size_advice(purpose: Purpose) -> Str {
  :new_sheet => "Try a shorter period, or remove the date column."
  :addition  => size_advice(:addition)
}

table day_advice(purpose: Purpose) -> Str {
  :new_sheet => "Write each date as a real day, like 2027-01-04, or else remove the date column."
  :addition  => "This sheet is dated, so each carton needs a real day in a “date” column, like 2027-01-04."
}

// One row's cells, with the line that it's on.
data Row { line: Int, cells: Map<Column, Text> }

pub fn read(text: Str) -> Reading fails Unreadable {
  // This is what an investigation and its guarantees need of a sheet.
  claim if succeeds {
    not result.cartons.is_empty() and are_distinct(result.cartons)
  }

  claim if succeeds {
    every sample in result.samples { result.cartons.has(sample.carton) }
  }

  claim if succeeds { unknowns_tell_none_apart(result.cartons) }
  claim if succeeds { are_dated_alike(result.cartons) }

  read_after([], text)
}

// An unknown never tells two cartons apart, so none is released for having one.
pub spec fn unknowns_tell_none_apart(cartons: [Carton]) -> Bool {
  every factor in Factor.all {
    every carton in cartons {
      not is_unknown(carton.value(factor))
        or every other in cartons { other.value(factor) == carton.value(factor) }
    }
  }
}

// Nor can a carton slip out of a spell for lack of a date.
pub spec fn are_dated_alike(cartons: [Carton]) -> Bool {
  cartons.all(it => it.date is none) or cartons.all(it => it.date is not none)
}

// Reads cartons as the later rows of a sheet that has `earlier`, and returns just the new ones.
pub fn read_after(earlier: [Carton], text: Str) -> Reading fails Unreadable {
  claim if succeeds { not result.cartons.is_empty() }
  claim if succeeds {
    every sample in result.samples { result.cartons.has(sample.carton) }
  }

  // The longer sheet keeps each of these rules that the shorter one did.
  claim if succeeds and are_distinct(earlier) { are_distinct(earlier + result.cartons) }
  claim if succeeds and are_dated_alike(earlier) { are_dated_alike(earlier + result.cartons) }
  claim if succeeds and unknowns_tell_none_apart(earlier) {
    unknowns_tell_none_apart(earlier + result.cartons)
  }

  (rows, unused_columns) = read_rows(earlier, text) catch csv.ParseError(problem) {
    fail Unreadable { message: "Line {problem.line} can't be read: {problem.kind.message()}." }
  }

  if rows.is_empty() {
    fail Unreadable { message: "There are no cartons under the headings." }
  }

  var reading = Reading { cartons: [], samples: [], unused_columns }
  var ids = Set<Text>(), spellings = spellings_of(earlier)
  earlier_ids = Set.of(earlier.map(carton => unicode.name_key(carton.id)))
  purpose = purpose_after(earlier)
  unrecorded = if purpose == :new_sheet { find_unrecorded(rows) } else { unrecorded_on(earlier) }
  is_dated = if purpose == :new_sheet {
    not is_never_recorded(:date, rows)
  } else {
    earlier[0].date is not none
  }

  for done, row in rows {
    invariant reading.cartons.size == done and are_distinct(reading.cartons)
    invariant every seen in reading.cartons { ids.has(unicode.name_key(seen.id)) }
    invariant every seen in reading.cartons { not earlier_ids.has(unicode.name_key(seen.id)) }
    invariant every seen in reading.cartons { is_known_or_unrecorded(seen, unrecorded) }
    invariant every seen in reading.cartons { (seen.date is not none) == is_dated }

    carton = row.carton(unrecorded, is_dated, purpose, edit spellings)
    id = unicode.name_key(carton.id)
    if earlier_ids.has(id) {
      row.refuse("has carton {carton.id}, which is already on the sheet.")
    }

    if not ids.add(id) { row.refuse("repeats carton {carton.id}.") }
    if row.sample(carton) is some(sample) { reading.samples.push(sample) }
    reading.cartons.push(carton)
  }

  check_size(earlier + reading.cartons, purpose)
  reading
}

fn purpose_after(earlier: [Carton]) -> Purpose {
  if earlier.is_empty() { :new_sheet } else { :addition }
}

fn check_size(cartons: [Carton], purpose: Purpose) {
  conditions = count_conditions(cartons)
  if conditions > max_conditions {
    fail Unreadable {
      message: "There are {conditions} different glues, presses, molds and shifts, and this page can compare {max_conditions}. {size_advice(purpose)}",
    }
  }

  dates = dates_of(cartons).size
  advice = dated_size_advice(purpose)
  if dates > max_dates {
    fail Unreadable {
      message: "There are {dates.with_commas()} different dates, and this page can compare {max_dates}. {advice}",
    }
  }

  if dates > few_dates and cartons.size * conditions > max_cartons_by_conditions {
    most = (max_cartons_by_conditions / conditions).with_commas()
    fail Unreadable {
      message: "With {conditions} conditions and more than {few_dates} dates, this page can take {most} cartons. {advice}",
    }
  }
}

// Listing them with `conditions_of` would be slow for a sheet that's far over the limit.
fn count_conditions(cartons: [Carton]) -> Int {
  Factor.all.sum(factor => Set.of(cartons.map(carton => carton.condition(factor))).size)
}

fn read_rows(earlier: [Carton], text: Str) -> (List<Row>, List<Text>) {
  separator = csv.guess_separator(text)
  repaired = csv.repair(text, separator)
  var reader = csv.reader(repaired, separator)
  if not next_row(edit reader, separator) { fail Unreadable { message: "The sheet is empty." } }
  headings = reader.row.map(heading => Text(unicode.trim(heading)))

  // The earlier cartons can't be given dates, so an undated sheet stays undated.
  is_undated = earlier.first() is some(first) and first.date is none
  places = find_columns(headings, Column.all.filter(column => not (is_undated and column == :date)))
  var rows = List<Row>(), filled = Set<Int>()
  while next_row(edit reader, separator) {
    cells = reader.row.map(cell => Text(unicode.trim(cell)))
    if cells.all(cell => cell.is_empty()) { continue }
    row = Row {
      line: reader.line,
      cells: Map.of(places, ((column, at)) => (column, cells.get(at) else "")),
    }

    // The rows under a second set of headings may have their columns in another order.
    if are_headings(cells) {
      row.refuse(
        "repeats the headings. Take it out, and check that the rows under it have their columns in the same order as those above."
      )
    }

    // A stray separator would put every later value under the wrong heading.
    if cells[min(headings.size, cells.size)..].any(cell => not cell.is_empty()) {
      row.refuse("has more cells than there are headings.")
    }

    if earlier.size + rows.size >= max_cartons {
      fail Unreadable {
        message: "This page can take {max_cartons.with_commas()} cartons. {size_advice(purpose_after(earlier))}",
      }
    }

    for at, cell in cells {
      if not cell.is_empty() { _ = filled.add(at) }
    }

    rows.push(row)
  }

  (rows, name_unused(headings, places.map(((_, at)) => at), filled))
}

// Reads the next row, as `reader.next` does, but refuses one that may have another inside it.
fn next_row(edit reader: csv.Reader, separator: csv.Separator) -> Bool {
  if not reader.next() { return false }
  if may_hide_a_row(reader.row, separator) {
    fail Unreadable {
      message: "Line {reader.line} has a quotation mark that runs on into the next row. If it's a ditto mark, write out what it stands for. If it's a note, put it on one line.",
    }
  }

  true
}

// Stray quotation marks in two rows make one cell of all that's between them, line break and all.
// A note of several lines can show any one of these signs, so it takes two.
fn may_hide_a_row(cells: [Text], separator: csv.Separator) -> Bool {
  unified = cells.map(cell => cell.replace("\r", "\n"))
  wrapped = unified.filter(cell => cell.has('\n'))
  lines = unified.join("{Char(separator)}").lines()
  signs = [
    lines.count(line => is_as_long_as_a_row(line, separator)) > 1,
    wrapped.any(cell => is_as_long_as_a_row(cell, separator)),
    wrapped.any(cell => has_lone_mark(cell, separator)),
  ]
  signs.count(is_there => is_there) >= 2
}

fn is_as_long_as_a_row(text: Str, separator: csv.Separator) -> Bool {
  text.bytes.count(byte => byte == separator) >= Factor.all.size
}

// Whether either of a quoted cell's marks would be a cell by itself, as a ditto mark is.
fn has_lone_mark(cell: Str, separator: csv.Separator) -> Bool {
  pieces = cell.replace("{Char(separator)}", "\n").split('\n').list()
  pieces[0].is_blank() or pieces[pieces.size - 1].is_blank()
}

// A column with no heading is named by its place, if there's anything in it.
fn name_unused(headings: [Text], used: [Size], filled: Set<Int>) -> List<Text> {
  var names = List<Text>()
  for at, heading in headings {
    if used.has(at) { continue }
    if not heading.is_empty() {
      names.push(heading)
    } else if filled.has(at) {
      names.push("column {at + 1}")
    }
  }

  names
}

fn heading_key(heading: Str) -> Text {
  unicode.name_key(heading.replace("_", " ").replace(".", "").replace("#", ""))
}

// Whether these cells have a heading for each column that a sheet needs.
fn are_headings(cells: [Text]) -> Bool {
  keys = cells.map(heading_key)
  Column.all.all(column => column.is_optional() or column.headings.any(name => keys.has(name)))
}

fn find_columns(headings: [Text], columns: [Column]) -> List<(Column, Size)> {
  keys = headings.map(heading_key)
  var places = List<(Column, Size)>()
  for column in columns {
    found = column.headings.filter_map(name => keys.find_where(key => key == name))
    if found.first() is some(at) {
      if keys.count(key => key == keys[at]) > 1 {
        fail Unreadable {
          message: "There's more than one “{headings[at]}” column. Combine them, or rename the ones to leave out.",
        }
      }

      places.push((column, at))
    } else if not column.is_optional() {
      fail Unreadable {
        message: "There's no “{column.name}” column. The first row needs the headings carton, glue, press, mold and shift.",
      }
    }
  }

  places
}

// "Night", "night" and "Night shift" are one shift, which is spelled as it was the first time.
type Spellings { first_seen: Map<Condition, Text> = Map() }
  claim every _, spelling in @first_seen { not is_unknown(spelling) }

fn Spellings.usual(edit self, factor: Factor, typed: Str) -> Text {
  proved require not is_unknown(typed)

  key = unicode.name_key(typed)
  value = unicode.words(key).filter(word => word != factor.name).join(" ")
  @first_seen.get_or_insert(Condition { factor, value }, typed)
}

fn spellings_of(cartons: [Carton]) -> Spellings {
  var spellings = Spellings {}
  for condition in conditions_of(cartons) {
    if not is_unknown(condition.value) { _ = spellings.usual(condition.factor, condition.value) }
  }

  spellings
}

// Whether a cell says that nobody knows its value, or that a spreadsheet couldn't work it out.
fn is_unknown(cell: Str) -> Bool {
  key = unicode.name_key(cell)
  key is "n/a" | "unknown" | "tbd" | "null"
    or key is "#n/a" | "#null!" | "#ref!" | "#value!" | "#name?" | "#num!" | "#div/0!"
    or unicode.trim_where(cell, char => not is_letter_or_digit(char)).is_empty()
}

fn is_letter_or_digit(char: Char) -> Bool {
  unicode.is_letter(char)
    or unicode.category(char) is :decimal_number | :letter_number | :other_number
}

// Whether the column is empty in every row, or has the same unknown in every row.
fn is_never_recorded(column: Column, rows: [Row]) -> Bool {
  cells = rows.map(row => row.cell(column))
  is_unknown(cells[0]) and Set.of(cells.map(unicode.name_key)).size == 1
}

// The factors that are never recorded, each with its first row's spelling.
fn find_unrecorded(rows: [Row]) -> Map<Factor, Text> {
  var found = Map<Factor, Text>()
  for factor in Factor.all {
    column = column_of(factor)
    if is_never_recorded(column, rows) { found[factor] = rows[0].cell(column) }
  }

  found
}

// The same, of a sheet that has been read. An old save may have an unknown in only some cartons.
fn unrecorded_on(cartons: [Carton]) -> Map<Factor, Text> {
  var found = Map<Factor, Text>()
  for factor in Factor.all {
    value = cartons[0].value(factor)
    if is_unknown(value) and cartons.all(it => it.value(factor) == value) { found[factor] = value }
  }

  found
}

spec fn is_known_or_unrecorded(carton: Carton, unrecorded: Map<Factor, Text>) -> Bool {
  every factor in Factor.all {
    match unrecorded.get(factor) {
      some(unknown) => carton.value(factor) == unknown
      none => not is_unknown(carton.value(factor))
    }
  }
}

fn Row.refuse(self, reason: Str) -> never { fail Unreadable { message: "Line {@line} {reason}" } }

fn Row.cell(self, column: Column) -> Str { @cells.get(column) else "" }

// An unknown would pass for a value of its own, and its carton be released whatever it really had.
fn Row.value(
  self,
  factor: Factor,
  unrecorded: Map<Factor, Text>,
  edit spellings: Spellings,
) -> Text {
  cell = @cell(column_of(factor))
  if unrecorded.get(factor) is some(unknown)
      and unicode.name_key(cell) != unicode.name_key(unknown) {
    @refuse("needs “{unknown}” for its {factor.name}, since this sheet doesn't record that.")
  }

  advice = "Fill it in, or else take the row out and hold that carton by hand."
  if cell.is_empty() {
    hint = if unrecorded.has(factor) {
      " If it's never recorded, put n/a in every row."
    } else {
      ""
    }

    @refuse("has no {factor.name}. {advice}{hint}")
  }

  if unrecorded.get(factor) is some(unknown) { return unknown }
  if is_unknown(cell) { @refuse("has an unknown {factor.name}, “{cell}”. {advice}") }
  spellings.usual(factor, cell)
}

fn Row.date(self, purpose: Purpose) -> Date {
  cell = @cell(:date)
  advice = day_advice(purpose)
  if cell.is_empty() { @refuse("has no date. {advice}") }
  parse_date(cell) else @refuse("has “{cell}” for its date. {advice}")
}

// A time after the day is ignored, but anything else there, such as a second date, isn't.
fn parse_date(cell: Str) -> Date? {
  day = cell.first_bytes(10)
  rest = cell[day.size..]
  if not rest.is_empty() and not (rest[0] is ' ' | 'T' | 't' and is_time(rest[1..].trim())) {
    return none
  }

  Date.parse(day)
}

const clock_characters = ascii_set("0123456789:.")

// A time is like 06:30, 6:30:00 PM or 06:30:00.5+01:00.
fn is_time(text: Str) -> Bool {
  clock = text[..text.bytes.skip(0, clock_characters)]
  ending = unicode.trim(text[clock.size..]).lower_ascii()
  (TimeOfDay.parse(clock) else TimeOfDay.parse("0{clock}")) is not none
    and (ending is "" | "am" | "pm" | "z" | "utc" or is_offset(ending))
}

fn is_offset(text: Str) -> Bool {
  digits = text.strip_prefix("+") else text.strip_prefix("-") else return false
  digits.replace(":", "").size is 2 | 4 and digits.replace(":", "").parse_digits(10) is not none
}

fn Row.carton(
  self,
  unrecorded: Map<Factor, Text>,
  is_dated: Bool,
  purpose: Purpose,
  edit spellings: Spellings,
) -> Carton {
  claim if succeeds { is_known_or_unrecorded(result, unrecorded) }
  claim if succeeds { (result.date is not none) == is_dated }

  if @cell(:carton).is_empty() { @refuse("has no carton.") }
  Carton {
    id: @cell(:carton),
    glue: @value(:glue, unrecorded, edit spellings),
    press: @value(:press, unrecorded, edit spellings),
    mold: @value(:mold, unrecorded, edit spellings),
    shift: @value(:shift, unrecorded, edit spellings),
    date: if is_dated { @date(purpose) } else { none },
  }
}

fn Row.pairs(self, column: Column) -> Int? {
  if @cell(column).is_empty() { return none }
  if @cell(column).to_int() is some(count) and 0 <= count <= max_pairs { return count }
  @refuse(
    "has “{@cell(column)}” for {column.name}, which should be a number of pairs from 0 to {max_pairs}."
  )
}

// No pairs tested, or none returned, says nothing about a carton.
fn Row.sample(self, carton: Carton) -> Sample? {
  match (@pairs(:tested), @pairs(:peeled)) {
    (none | some(0), none | some(0)) => none
    (some(_), none) => @refuse("says that pairs were tested, but not how many peeled.")
    (none, some(peeled)) => Sample { carton, tested: none, peeled }
    (some(tested), some(peeled)) => {
      if peeled > tested { @refuse("has more pairs peeled than tested.") }
      Sample { carton, tested, peeled }
    }
  }
}
