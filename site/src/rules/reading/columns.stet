// Finds a sheet's columns by their headings.
import unicode
import ../sheet { Factor }
import ./refusals { Unreadable }

pub table Column | headings: [Str] {
  carton         | ["carton", "carton id", "carton no", "carton number", "box", "id"]
  glue           | ["glue", "glue batch", "glue lot", "adhesive", "adhesive batch"]
  press          | ["press", "press id", "press no", "press number"]
  mold           | ["mold", "mould", "mold id", "mould id", "mold no", "mould no"]
  shift          | ["shift"]
  date           | ["date"]
  tested         | ["tested", "pairs tested"]
  peeled         | ["peeled", "pairs peeled"]
}

pub fn Column.is_optional(self) -> Bool { self is :date | :tested | :peeled }

pub table column_of(factor: Factor) -> Column {
  :glue  => :glue
  :press => :press
  :mold  => :mold
  :shift => :shift
}

// A column with no heading is named by its place, if there's anything in it.
pub fn name_unused(headings: [Text], used: [Size], filled: Set<Int>) -> List<Text> {
  var names = List<Text>()
  for at, heading in headings {
    if used.has(at) { continue }
    if not heading.is_empty() {
      names.push(heading)
    } else if filled.has(at) {
      names.push("column {at + 1}")
    }
  }

  names
}

fn heading_key(heading: Str) -> Text {
  unicode.name_key(heading.replace("_", " ").replace(".", "").replace("#", ""))
}

// Whether these cells have a heading for each column that a sheet needs.
pub fn are_headings(cells: [Text]) -> Bool {
  keys = cells.map(heading_key)
  Column.all.all(column => column.is_optional() or column.headings.any(name => keys.has(name)))
}

pub fn find_columns(headings: [Text], columns: [Column]) -> List<(Column, Size)> {
  keys = headings.map(heading_key)
  var places = List<(Column, Size)>()
  for column in columns {
    found = column.headings.filter_map(name => keys.find_where(key => key == name))
    if found.first() is some(at) {
      if keys.count(key => key == keys[at]) > 1 {
        fail Unreadable {
          message: "There's more than one “{headings[at]}” column. Combine them, or rename the ones to leave out.",
        }
      }

      places.push((column, at))
    } else if not column.is_optional() {
      fail Unreadable {
        message: "There's no “{column.name}” column. The first row needs the headings carton, glue, press, mold and shift.",
      }
    }
  }

  places
}
