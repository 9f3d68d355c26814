// Splits a sheet's text into rows of cells, without judging any cell's value.
import csv
import unicode
import ./columns { Column, are_headings, find_columns, name_unused }
import ./refusals { Unreadable }
import ./stray_quotes { may_hide_a_row }

// One row's cells, with the line that it's on.
pub type Row { line: Int, cells: Map<Column, Text> }

// A column that the sheet doesn't have is empty.
pub fn Row.cell(self, column: Column) -> Str { @cells.get(column) else "" }

pub fn Row.refuse(self, reason: Str) -> never {
  fail Unreadable { message: "Line {@line} {reason}" }
}

// Returns the rows with their cells in these columns, and the names of any other columns. It stops
// once it has one row more than there's `room` for, since that's enough to refuse the sheet.
pub fn split(text: Str, columns: [Column], room: Int) -> (List<Row>, List<Text>) {
  separator = csv.guess_separator(text)
  repaired = csv.repair(text, separator)
  var reader = csv.reader(repaired, separator)
  if not next_row(edit reader, separator) { fail Unreadable { message: "The sheet is empty." } }
  headings = reader.row.map(heading => Text(unicode.trim(heading)))
  places = find_columns(headings, columns)
  var rows = List<Row>(), filled = Set<Int>()
  while next_row(edit reader, separator) {
    cells = reader.row.map(cell => Text(unicode.trim(cell)))
    if cells.all(cell => cell.is_empty()) { continue }
    row = Row {
      line: reader.line,
      cells: Map.of(places, ((column, at)) => (column, cells.get(at) else "")),
    }

    // The rows under a second set of headings may have their columns in another order.
    if are_headings(cells) {
      row.refuse(
        "repeats the headings. Take it out, and check that the rows under it have their columns in the same order as those above."
      )
    }

    // A stray separator would put every later value under the wrong heading.
    if cells[min(headings.size, cells.size)..].any(cell => not cell.is_empty()) {
      row.refuse("has more cells than there are headings.")
    }

    for at, cell in cells {
      if not cell.is_empty() { _ = filled.add(at) }
    }

    rows.push(row)
    if rows.size > room { break }
  }

  if rows.is_empty() {
    fail Unreadable { message: "There are no cartons under the headings." }
  }

  (rows, name_unused(headings, places.map(((_, at)) => at), filled))
}

// Reads the next row, as `reader.next` does, but refuses one that may have another inside it.
fn next_row(edit reader: csv.Reader, separator: csv.Separator) -> Bool {
  has_row = reader.next() catch csv.ParseError(problem) {
    fail Unreadable { message: "Line {problem.line} can't be read: {problem.kind.message()}." }
  }

  if not has_row { return false }
  if may_hide_a_row(reader.row, separator) {
    fail Unreadable {
      message: "Line {reader.line} has a quotation mark that runs on into the next row. If it's a ditto mark, write out what it stands for. If it's a note, put it on one line.",
    }
  }

  true
}
