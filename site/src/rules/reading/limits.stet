// How large a sheet can be. Each limit is on the whole sheet, with any cartons that were added.
import ../sheet { Carton, Factor, dates_of }
import ./refusals { Advice, Unreadable }

// Every pair of conditions is tried on every carton, so a larger sheet would make the page slow.
const max_cartons = 2000
const max_conditions = 80

pub const max_dates = 31

// Every two dates make a spell of each condition, which is tried on every carton too. So with more
// than this many dates, there's a limit on the cartons times the conditions.
const few_dates = 14
const max_cartons_by_conditions = 1000 * 50

pub fn room_after(earlier: [Carton]) -> Int { max_cartons - earlier.size }

// This needs no cell's value, so it can come before they're read.
pub fn check_count(cartons: Int, advice: Advice) {
  if cartons > max_cartons {
    fail Unreadable {
      message: "This page can take {max_cartons.with_commas()} cartons. {advice.too_large}",
    }
  }
}

// Checks the numbers of different conditions and dates.
pub fn check_variety(cartons: [Carton], advice: Advice) {
  conditions = count_conditions(cartons)
  if conditions > max_conditions {
    fail Unreadable {
      message: "There are {conditions} different glues, presses, molds and shifts, and this page can compare {max_conditions}. {advice.too_large}",
    }
  }

  dates = dates_of(cartons).size
  if dates > max_dates {
    fail Unreadable {
      message: "There are {dates.with_commas()} different dates, and this page can compare {max_dates}. {advice.too_large_with_dates}",
    }
  }

  if dates > few_dates and cartons.size * conditions > max_cartons_by_conditions {
    most = (max_cartons_by_conditions / conditions).with_commas()
    fail Unreadable {
      message: "With {conditions} conditions and more than {few_dates} dates, this page can take {most} cartons. {advice.too_large_with_dates}",
    }
  }
}

// Listing them with `conditions_of` would be slow for a sheet that's far over the limit.
fn count_conditions(cartons: [Carton]) -> Int {
  Factor.all.sum(factor => Set.of(cartons.map(carton => carton.condition(factor))).size)
}
