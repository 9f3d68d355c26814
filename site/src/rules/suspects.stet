// The explanations that a sheet allows: each condition alone, each pair of them, a fault in every
// carton, and something off the sheet.
import ./sheet { Carton, Condition, conditions_of, count_with, count_with_both }

pub type Cause =
  | unrecorded  // Something that the sheet doesn't show, scattered among the cartons.
  | everywhere  // A fault in every carton.
  | single(Condition)
  | together(Condition, Condition)  // Soles peel only where the two meet.
  | either(Condition, Condition)    // There are two separate faults.

pub fn Cause.touches(self, carton: Carton) -> Bool {
  match self {
    :unrecorded | :everywhere => true
    :single(condition) => carton.has(condition)
    :together(first, second) => carton.has(first) and carton.has(second)
    :either(first, second) => carton.has(first) or carton.has(second)
  }
}

pub fn Cause.conditions(self) -> List<Condition> {
  match self {
    :unrecorded | :everywhere => []
    :single(condition) => [condition]
    :together(first, second) | :either(first, second) => [first, second]
  }
}

// Causes that touch the very same cartons make one suspect, because no test could favor any of
// them. `cause` is the simplest, and gives the suspect its name.
pub data Suspect { cause: Cause, lookalikes: List<Cause> = [] }

pub fn Suspect.includes(self, cause: Cause) -> Bool { @cause == cause or @lookalikes.has(cause) }

pub fn Suspect.conditions(self) -> Set<Condition> {
  Set.of(@cause.conditions() + @lookalikes.flat_map(cause => cause.conditions()))
}

// Causes are the same suspect if they touch the same cartons, and only then.
spec fn is_grouped(suspects: [Suspect], cartons: [Carton]) -> Bool {
  every at, suspect in suspects {
    touched = footprint(suspect.cause, cartons)
    (every other in suspect.lookalikes { footprint(other, cartons) == touched })
      and every earlier in 0..at { footprint(suspects[earlier].cause, cartons) != touched }
  }
}

pub fn line_up(cartons: [Carton]) -> List<Suspect> {
  // Every condition is suspected, and so is a fault in every carton, which never counts as a pair.
  claim any suspect in result {
    suspect.includes(:everywhere) and suspect.cause is :everywhere | :single(_)
  }

  claim every condition: Condition {
    if cartons.any(carton => carton.has(condition)) {
      any suspect in result { suspect.includes(:single(condition)) }
    }
  }

  // Something off the sheet is never merged. It could be in any carton, but it doesn't expect them
  // all to fail, so samples can tell it from a fault in every one.
  claim result.first() == Suspect { cause: :unrecorded }
  claim every suspect in result[1..] { not suspect.includes(:unrecorded) }
  claim is_grouped(result[1..], cartons)

  conditions = conditions_of(cartons)
  singles = conditions.map(condition => Cause.single(condition))

  // The singles go first, so that a condition of every carton names the fault in every carton.
  causes = singles + [Cause.everywhere] + pairs(conditions, cartons)
  prove every condition: Condition {
    if cartons.any(carton => carton.has(condition)) { causes.has(:single(condition)) }
  }

  [Suspect { cause: :unrecorded }] + group(causes, cartons)
}

// A suspect's simplest cause can speak for all of them.
pub proof fn lookalikes_agree(cartons: [Carton], suspect: Suspect, cause: Cause) {
  require line_up(cartons).has(suspect) and suspect.includes(cause)
  claim every carton in cartons { cause.touches(carton) == suspect.cause.touches(carton) }
}

// Leaves out a pair that touches no carton, every carton, or just those of one of its halves, since
// it would add nothing to a simpler cause.
fn pairs(conditions: [Condition], cartons: [Carton]) -> List<Cause> {
  claim not result.has(:unrecorded)

  counts = conditions.map(condition => count_with(cartons, condition))
  var meetings = List<Cause>(), alternatives = List<Cause>()
  for i, first in conditions {
    for j in i + 1..conditions.size {
      second = conditions[j]
      shared = count_with_both(cartons, first, second)
      if shared == min(counts[i], counts[j]) { continue }
      if shared > 0 { meetings.push(:together(first, second)) }
      if counts[i] + counts[j] - shared < cartons.size { alternatives.push(:either(first, second)) }
    }
  }

  meetings + alternatives
}

// Says of each carton whether the cause touches it.
fn footprint(cause: Cause, cartons: [Carton]) -> List<Bool> {
  cartons.map(carton => cause.touches(carton))
}

fn group(causes: [Cause], cartons: [Carton]) -> List<Suspect> {
  // Each cause has a suspect, which is named for that cause or an earlier one.
  claim every at, cause in causes {
    any suspect in result {
      suspect.includes(cause) and causes[..at + 1].has(suspect.cause)
    }
  }

  claim every suspect in result {
    causes.has(suspect.cause) and every other in suspect.lookalikes { causes.has(other) }
  }

  claim is_grouped(result, cartons)

  var suspects = List<Suspect>(), places = Map<List<Bool>, Size>()
  for done, cause in causes {
    // `places` finds each suspect by its footprint.
    invariant every touched, at in places {
      at < suspects.size and footprint(suspects[at].cause, cartons) == touched
    }

    invariant every at, suspect in suspects { places.get(footprint(suspect.cause, cartons)) == at }

    invariant every suspect in suspects { causes[..done].has(suspect.cause) }

    // Each cause so far has joined its own suspect.
    invariant every place, seen in causes[..done] {
      places.get(footprint(seen, cartons)) is some(at)
        and suspects[at].includes(seen)
        and causes[..place + 1].has(suspects[at].cause)
    }

    touched = footprint(cause, cartons)
    if places.get(touched) is some(at) {
      suspects[at].lookalikes.push(cause)
    } else {
      places[touched] = suspects.size
      suspects.push(Suspect { cause })
    }
  }

  suspects
}
