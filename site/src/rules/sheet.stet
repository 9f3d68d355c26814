// What a production sheet records about each carton.
import time { Date }

pub table Factor | label: Str {
  glue           | "Glue"
  press          | "Press"
  mold           | "Mold"
  shift          | "Shift"
}

pub data Carton {
  key id: Text,
  glue: Text,
  press: Text,
  mold: Text,
  shift: Text,
  date: Date? = none,  // A sheet dates all of its cartons or none of them.
}

// One value of one factor, such as press 2 or the night shift.
pub data Condition { factor: Factor, value: Text }

pub fn Carton.value(self, factor: Factor) -> Str {
  match factor {
    :glue => @glue
    :press => @press
    :mold => @mold
    :shift => @shift
  }
}

pub fn Carton.condition(self, factor: Factor) -> Condition {
  Condition { factor, value: @value(factor) }
}

pub fn Carton.has(self, condition: Condition) -> Bool {
  // A condition is looked for in its own column, so press 2 is never taken for mold 2.
  claim result == match condition.factor {
    :glue => @glue == condition.value
    :press => @press == condition.value
    :mold => @mold == condition.value
    :shift => @shift == condition.value
  }

  @value(condition.factor) == condition.value
}

// No carton is listed twice.
pub spec fn are_distinct(cartons: [Carton]) -> Bool {
  every at, carton in cartons {
    every earlier in 0..at { cartons[earlier].id != carton.id }
  }
}

// Lists each condition once, by factor and then in the order that the sheet first mentions it.
pub fn conditions_of(cartons: [Carton]) -> List<Condition> {
  claim every condition in result { cartons.any(carton => carton.has(condition)) }
  claim every carton in cartons {
    every factor in Factor.all { result.has(carton.condition(factor)) }
  }

  var found = List<Condition>()
  for factor in Factor.all {
    for carton in cartons {
      condition = carton.condition(factor)
      if not found.has(condition) { found.push(condition) }
    }
  }

  found
}

// The conditions that an added carton has, and no earlier one does.
pub fn new_conditions(earlier: [Carton], added: [Carton]) -> List<Condition> {
  claim every condition: Condition {
    result.has(condition)
      == (added.any(it => it.has(condition)) and not earlier.any(it => it.has(condition)))
  }

  conditions_of(added).filter(condition => not earlier.any(carton => carton.has(condition)))
}

pub fn count_with(cartons: [Carton], condition: Condition) -> Size {
  cartons.count(carton => carton.has(condition))
}

pub fn count_with_both(cartons: [Carton], first: Condition, second: Condition) -> Size {
  cartons.count(carton => carton.has(first) and carton.has(second))
}

// The conditions that every one of these cartons had.
pub fn in_common(cartons: [Carton]) -> List<Condition> {
  claim every condition in result { cartons.all(carton => carton.has(condition)) }
  claim every first in cartons {
    every factor in Factor.all {
      if cartons.all(carton => carton.value(factor) == first.value(factor)) {
        result.has(first.condition(factor))
      }
    }
  }

  conditions_of(cartons).filter(condition => cartons.all(carton => carton.has(condition)))
}

// Lists each of these cartons' dates once, with the earliest first.
pub fn dates_of(cartons: [Carton]) -> List<Date> {
  claim every date: Date {
    result.has(date) == cartons.any(carton => carton.date == date)
  }

  Set.of(cartons.filter_map(carton => carton.date)).keys().sorted()
}
