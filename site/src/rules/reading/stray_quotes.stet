// Stray quotation marks in two rows make one cell of all that's between them, line break and all,
// so a carton and its result could vanish.
import csv { Separator }
import ./columns { Column }

// The shortest row has a cell for each column that a sheet needs, and a separator between each two.
const separators_in_a_row = Column.all.count(column => not column.is_optional()) - 1

// A note of several lines can show any one of these signs, so it takes two.
pub fn may_hide_a_row(cells: [Text], separator: Separator) -> Bool {
  unified = cells.map(cell => cell.replace("\r", "\n"))
  wrapped = unified.filter(cell => cell.has('\n'))
  lines = unified.join("{Char(separator)}").lines()
  two_lines_could_be_rows = lines.count(line => is_as_long_as_a_row(line, separator)) > 1
  cell_could_hold_a_row = wrapped.any(cell => is_as_long_as_a_row(cell, separator))
  mark_could_be_a_ditto = wrapped.any(cell => has_lone_mark(cell, separator))
  [two_lines_could_be_rows, cell_could_hold_a_row, mark_could_be_a_ditto].count(sign => sign) >= 2
}

fn is_as_long_as_a_row(text: Str, separator: Separator) -> Bool {
  text.bytes.count(byte => byte == separator) >= separators_in_a_row
}

// Whether either of a quoted cell's marks would be a cell by itself, as a ditto mark is.
fn has_lone_mark(cell: Str, separator: Separator) -> Bool {
  pieces = cell.replace("{Char(separator)}", "\n").split('\n').list()
  pieces[0].is_blank() or pieces[pieces.size - 1].is_blank()
}
