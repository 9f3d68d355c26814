// Conditions that keep each other company on the sheet, always or only usually.
import ./sheet { Carton, Condition, conditions_of, count_with, count_with_both }

// Two conditions that always occurred together, so that no test can tell which is to blame.
pub data Twins { first: Condition, second: Condition }

// Two conditions that usually occurred together. `shared` cartons have both, and `total` have at
// least one.
pub data Companions { first: Condition, second: Condition, shared: Int, total: Int }

pub spec fn always_together(first: Condition, second: Condition, cartons: [Carton]) -> Bool {
  every carton in cartons { carton.has(first) == carton.has(second) }
}

pub fn inseparable(cartons: [Carton]) -> List<Twins> {
  // Whatever is reported is on the sheet, and did always occur together.
  claim every twins in result {
    Int(twins.first.factor) < Int(twins.second.factor)
      and cartons.any(carton => carton.has(twins.first))
      and always_together(twins.first, twins.second, cartons)
  }

  // Whatever always occurred together is reported.
  claim every first: Condition {
    every second: Condition {
      if Int(first.factor) < Int(second.factor)
          and cartons.any(carton => carton.has(first))
          and always_together(first, second, cartons) {
        result.has(Twins { first, second })
      }
    }
  }

  conditions = conditions_of(cartons)
  var found = List<Twins>()
  for first in conditions {
    for second in conditions {
      if Int(first.factor) >= Int(second.factor) { continue }
      if cartons.all(carton => carton.has(first) == carton.has(second)) {
        found.push(Twins { first, second })
      }
    }
  }

  prove every first in conditions {
    every second in conditions {
      if Int(first.factor) < Int(second.factor) and always_together(first, second, cartons) {
        found.has(Twins { first, second })
      }
    }
  }

  found
}

// Two conditions are usual companions if they share at least three cartons, and at least three in
// five of the cartons that have either, but not all of them.
spec fn are_usual(pair: Companions, cartons: [Carton]) -> Bool {
  Int(pair.first.factor) < Int(pair.second.factor)
    and pair.shared == cartons.count(it => it.has(pair.first) and it.has(pair.second))
    and pair.total == cartons.count(it => it.has(pair.first) or it.has(pair.second))
    and 3 <= pair.shared < pair.total
    and pair.shared * 100 >= pair.total * 60
}

pub fn usual_companions(cartons: [Carton]) -> List<Companions> {
  claim every pair in result { are_usual(pair, cartons) }
  claim every pair: Companions {
    if are_usual(pair, cartons) { result.has(pair) }
  }

  conditions = conditions_of(cartons)
  prove every condition: Condition {
    if cartons.any(carton => carton.has(condition)) { conditions.has(condition) }
  }

  var found = List<Companions>()
  for i, first in conditions {
    invariant every pair: Companions {
      if are_usual(pair, cartons)
          and conditions[..i].has(pair.first)
          and conditions.has(pair.second) {
        found.has(pair)
      }
    }

    invariant every pair in found { are_usual(pair, cartons) }

    for j, second in conditions {
      invariant every pair: Companions {
        if are_usual(pair, cartons)
            and conditions[..i].has(pair.first)
            and conditions.has(pair.second) {
          found.has(pair)
        }
      }

      invariant every pair: Companions {
        if are_usual(pair, cartons) and pair.first == first and conditions[..j].has(pair.second) {
          found.has(pair)
        }
      }

      invariant every pair in found { are_usual(pair, cartons) }

      if Int(first.factor) >= Int(second.factor) { continue }
      shared = count_with_both(cartons, first, second)
      if shared < 3 { continue }
      total = count_with(cartons, first) + count_with(cartons, second) - shared
      prove total == cartons.count(it => it.has(first) or it.has(second))
      if shared < total and shared * 5 >= total * 3 {
        found.push(Companions { first, second, shared, total })
      }
    }
  }

  found
}

pub fn Companions.came_apart_in(self, carton: Carton) -> Bool {
  carton.has(@first) != carton.has(@second)
}
