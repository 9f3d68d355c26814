// Reads a production sheet from a CSV file, or from cells that were copied out of a spreadsheet.
import ./evidence { Sample }
import ./reading/cartons { read_cartons }
import ./reading/limits { check_count, check_variety, room_after }
import ./reading/refusals { Unreadable }
import ./reading/requirements { columns_to_read, set_by_cartons, set_by_rows }
import ./reading/rows { split }
import ./reading/values { is_unknown }
import ./sheet { Carton, Factor, are_distinct }

// `samples` has the results that were already on the sheet.
pub data Reading { cartons: List<Carton>, samples: List<Sample>, unused_columns: List<Text> }

pub fn read(text: Str) -> Reading fails Unreadable { read_after([], text) }

// An unknown never tells two cartons apart, so none is released for having one.
pub spec fn unknowns_tell_none_apart(cartons: [Carton]) -> Bool {
  every factor in Factor.all {
    every carton in cartons {
      not is_unknown(carton.value(factor))
        or every other in cartons { other.value(factor) == carton.value(factor) }
    }
  }
}

// Nor can a carton slip out of a spell for lack of a date.
pub spec fn are_dated_alike(cartons: [Carton]) -> Bool {
  cartons.all(it => it.date is none) or cartons.all(it => it.date is not none)
}

// Reads cartons as the later rows of a sheet that has `earlier`, and returns just the new ones.
pub fn read_after(earlier: [Carton], text: Str) -> Reading fails Unreadable {
  claim if succeeds { not result.cartons.is_empty() }
  claim if succeeds {
    every sample in result.samples { result.cartons.has(sample.carton) }
  }

  // The longer sheet keeps each of these rules that the shorter one did. An empty one keeps all.
  claim if succeeds and are_distinct(earlier) { are_distinct(earlier + result.cartons) }
  claim if succeeds and are_dated_alike(earlier) { are_dated_alike(earlier + result.cartons) }
  claim if succeeds and unknowns_tell_none_apart(earlier) {
    unknowns_tell_none_apart(earlier + result.cartons)
  }

  settled = set_by_cartons(earlier)
  (rows, unused_columns) = split(text, columns_to_read(settled), room_after(earlier))
  requirements = settled else set_by_rows(rows)
  check_count(earlier.size + rows.size, requirements.advice)
  (cartons, samples) = read_cartons(rows, earlier, requirements)
  check_variety(earlier + cartons, requirements.advice)
  Reading { cartons, samples, unused_columns }
}
