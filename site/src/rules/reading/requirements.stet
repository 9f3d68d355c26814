// What a sheet requires of each row. The cartons that it already has settle that, and a new sheet's
// own rows do. That's all the difference between adding cartons and reading a new sheet.
import unicode
import ../sheet { Carton, Factor }
import ./columns { Column, column_of }
import ./refusals { Advice, advice_for_addition, advice_for_new_sheet }
import ./rows { Row }
import ./values { is_unknown }

pub data Requirements {
  is_dated: Bool,
  never_recorded: Map<Factor, Text>,  // Each has the unknown that fills its column.
  advice: Advice,
}

pub spec fn Requirements.are_met_by(self, carton: Carton) -> Bool {
  (carton.date is not none) == @is_dated and every factor in Factor.all {
    match @never_recorded.get(factor) {
      some(unknown) => carton.value(factor) == unknown
      none => not is_unknown(carton.value(factor))
    }
  }
}

// Returns none if there are no cartons yet. An old save may have an unknown in only some of them.
pub fn set_by_cartons(earlier: [Carton]) -> Requirements? {
  claim (result is none) == earlier.is_empty()
  claim if result is some(settled) {
    settled.is_dated == (earlier[0].date is not none) and every factor in Factor.all {
      value = earlier[0].value(factor)
      fills_column = is_unknown(value) and every it in earlier { it.value(factor) == value }
      match settled.never_recorded.get(factor) {
        some(unknown) => fills_column and unknown == value
        none => not fills_column
      }
    }
  }

  first = try earlier.first()
  Requirements {
    is_dated: first.date is not none,
    never_recorded: by_factor(factor => {
      unknown_throughout(earlier.map(it => it.value(factor)), (one, other) => one == other)
    }),
    advice: advice_for_addition,
  }
}

pub fn set_by_rows(rows: [Row]) -> Requirements {
  Requirements {
    is_dated: unknown_filling(:date, rows) is none,
    never_recorded: by_factor(factor => unknown_filling(column_of(factor), rows)),
    advice: advice_for_new_sheet,
  }
}

// The earlier cartons can't be given dates, so a sheet that's settled as undated stays so.
pub fn columns_to_read(settled: Requirements?) -> List<Column> {
  Column.all.filter(column => column != :date or (settled?.is_dated else true))
}

// Cells aren't yet spelled alike, as a sheet's cartons are. An empty one counts as an unknown.
fn unknown_filling(column: Column, rows: [Row]) -> Text? {
  unknown_throughout(rows.map(row => row.cell(column)), (one, other) => {
    unicode.name_key(one) == unicode.name_key(other)
  })
}

// The first value, if it's an unknown and all the others are the same.
fn unknown_throughout(values: [Str], are_same: fn(Str, Str) -> Bool) -> Text? {
  first = try values.first()
  if is_unknown(first) and values.all(value => are_same(value, first)) { first } else { none }
}

fn by_factor(unknown_for: fn(Factor) -> Text?) -> Map<Factor, Text> {
  var found = Map<Factor, Text>()
  for factor in Factor.all {
    if unknown_for(factor) is some(unknown) { found[factor] = unknown }
  }

  found
}
