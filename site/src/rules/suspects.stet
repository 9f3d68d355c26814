// The explanations that a sheet allows: each condition alone, each pair of them, a fault in every
// carton, something off the sheet, and the spells of a dated sheet.
import json { Json }
import ./sheet { Carton, Condition, conditions_of, count_with, count_with_both }
import ./spells { Spell, can_be_tightened, is_tight, is_whole, spells_on }

part proofs/suspects

pub type Cause =
  | off_sheet   // Something that the sheet doesn't show, scattered among the cartons.
  | everywhere  // A fault in every carton.
  | single(Condition)
  | together(Condition, Condition)  // Soles peel only where the two meet.
  | either(Condition, Condition)    // There are two separate faults.
  | spell(Spell)

// Saves keep the name that it had first.
pub Cause is Json { off_sheet as "unrecorded" }

pub fn Cause.touches(self, carton: Carton) -> Bool {
  // A carton needs all of the conditions that a cause names, or just one if they're separate
  // faults. For a spell it also has to be from one of those days.
  claim result == match self {
    :either(_, _) => @conditions().any(condition => carton.has(condition))
    :spell(spell) => @conditions().all(condition => carton.has(condition))
      and carton.date is some(date)
      and spell.from <= date <= spell.to
    else => @conditions().all(condition => carton.has(condition))
  }

  match self {
    :off_sheet | :everywhere => true
    :single(condition) => carton.has(condition)
    :together(first, second) => carton.has(first) and carton.has(second)
    :either(first, second) => carton.has(first) or carton.has(second)
    :spell(spell) => spell.touches(carton)
  }
}

pub fn Cause.conditions(self) -> List<Condition> {
  match self {
    :off_sheet | :everywhere => []
    :single(condition) => [condition]
    :together(first, second) | :either(first, second) => [first, second]
    :spell(spell) => if spell.condition is some(condition) { [condition] } else { [] }
  }
}

// Causes that touch the very same cartons make one suspect, because no test could favor any of
// them. `cause` is the simplest, and gives the suspect its name.
pub data Suspect { cause: Cause, lookalikes: List<Cause> = [] }

pub fn Suspect.includes(self, cause: Cause) -> Bool { @cause == cause or @lookalikes.has(cause) }

pub fn Suspect.conditions(self) -> Set<Condition> {
  Set.of(@cause.conditions() + @lookalikes.flat_map(cause => cause.conditions()))
}

pub fn Suspect.spells(self) -> List<Spell> {
  ([@cause] + @lookalikes).filter_map(cause => if cause is :spell(spell) { spell } else { none })
}

// Whether some of its causes name the condition, and some do without it.
pub fn Suspect.is_unsure_of(self, condition: Condition) -> Bool {
  is_named = @cause.conditions().has(condition)
  @lookalikes.any(other => other.conditions().has(condition) != is_named)
}

// Causes are the same suspect if they touch the same cartons, and only then.
spec fn is_grouped(suspects: [Suspect], cartons: [Carton]) -> Bool {
  every at, suspect in suspects {
    touched = footprint(suspect.cause, cartons)
    (every other in suspect.lookalikes { footprint(other, cartons) == touched })
      and every earlier in 0..at { footprint(suspects[earlier].cause, cartons) != touched }
  }
}

// No sample from this sheet could favor one of these over the other.
pub spec fn touch_alike(first: Cause, second: Cause, cartons: [Carton]) -> Bool {
  every carton in cartons { first.touches(carton) == second.touches(carton) }
}

// A condition, a pair of either kind, a spell or a fault in every carton, if it touches any carton.
pub spec fn is_on_sheet(cause: Cause, cartons: [Carton]) -> Bool {
  cause is not :off_sheet and any carton in cartons { cause.touches(carton) }
}

pub spec fn complexity(cause: Cause) -> Int {
  match cause {
    :together(_, _) => 1
    :either(_, _) => 2
    :spell(_) => 3
    else => 0
  }
}

// Whether `named` is the same explanation as `cause`, in a form that's at least as simple.
pub spec fn stands_for(named: Cause, cause: Cause, cartons: [Carton]) -> Bool {
  named is not :off_sheet
    and complexity(named) <= complexity(cause)
    and touch_alike(named, cause, cartons)
}

spec fn has_one_date_at_most(cartons: [Carton]) -> Bool {
  every carton in cartons { carton.date == cartons[0].date }
}

pub fn line_up(cartons: [Carton]) -> List<Suspect> {
  // Whichever condition, pair or spell is to blame, it has a suspect.
  claim every cause: Cause {
    if is_on_sheet(cause, cartons) {
      any suspect in result { stands_for(suspect.cause, cause, cartons) }
    }
  }

  // Every condition is suspected, and so is a fault in every carton, which never counts as a pair.
  claim any suspect in result {
    suspect.includes(:everywhere) and suspect.cause is :everywhere | :single(_)
  }

  claim every condition: Condition {
    if cartons.any(carton => carton.has(condition)) {
      any suspect in result { suspect.includes(:single(condition)) }
    }
  }

  // Each spell goes by its cartons' first and last dates, and none is simply its whole condition.
  claim every spell: Spell {
    result.any(suspect => suspect.includes(:spell(spell)))
      == (is_tight(spell, cartons) and not is_whole(spell, cartons))
  }

  // It takes two dates to make a spell.
  claim if has_one_date_at_most(cartons) {
    every suspect in result {
      suspect.cause is not :spell(_) and suspect.lookalikes.all(it => it is not :spell(_))
    }
  }

  // Something off the sheet is never merged. It could be in any carton, but it doesn't expect them
  // all to fail, so samples can tell it from a fault in every one.
  claim result.first() == Suspect { cause: :off_sheet }
  claim every suspect in result[1..] { not suspect.includes(:off_sheet) }
  claim is_grouped(result[1..], cartons)

  causes = causes_of(cartons)
  suspects = group(causes, cartons)
  prove every cause in causes {
    any suspect in suspects {
      suspect.includes(cause) and stands_for(suspect.cause, cause, cartons)
    }
  }

  prove every spell: Spell {
    suspects.any(suspect => suspect.includes(:spell(spell))) == causes.has(:spell(spell))
  }

  [Suspect { cause: :off_sheet }] + suspects
}

// Lists the causes that the sheet allows, with the simplest first.
fn causes_of(cartons: [Carton]) -> List<Cause> {
  claim result.has(:everywhere) and not result.has(:off_sheet)
  claim every spell: Spell {
    result.has(:spell(spell)) == (is_tight(spell, cartons) and not is_whole(spell, cartons))
  }

  claim every condition: Condition {
    if cartons.any(carton => carton.has(condition)) { result.has(:single(condition)) }
  }

  claim every at, cause in result {
    every earlier in 0..at { complexity(result[earlier]) <= complexity(cause) }
  }

  claim every cause: Cause {
    if is_on_sheet(cause, cartons) {
      any listed in result { stands_for(listed, cause, cartons) }
    }
  }

  conditions = conditions_of(cartons)
  singles = conditions.map(condition => Cause.single(condition))
  (meetings, alternatives) = pairs(conditions, cartons)
  spells = spells_on(cartons).map(spell => Cause.spell(spell))

  // The singles go first, so that a condition of every carton names the fault in every carton.
  causes = singles + [Cause.everywhere] + meetings + alternatives + spells
  prove every condition: Condition {
    if cartons.any(carton => carton.has(condition)) {
      conditions.has(condition) and causes.has(:single(condition))
    }
  }

  prove every cause: Cause {
    if is_on_sheet(cause, cartons) {
      any listed in causes { stands_for(listed, cause, cartons) }
    }
  } by {
    if cause is :together(first, second) | :either(first, second) {
      pair_is_listed(cause, first, second, conditions, causes, cartons)
    } else if cause is :spell(spell) {
      spell_is_listed(spell, causes, cartons)
    } else {
      prove causes.has(cause) and stands_for(cause, cause, cartons)
    }
  }

  causes
}

// A suspect's simplest cause can speak for all of them.
pub proof fn lookalikes_agree(cartons: [Carton], suspect: Suspect, cause: Cause) {
  require line_up(cartons).has(suspect) and suspect.includes(cause)
  claim every carton in cartons { cause.touches(carton) == suspect.cause.touches(carton) }
}

spec fn is_within(inner: Condition, outer: Condition, cartons: [Carton]) -> Bool {
  every carton in cartons { not carton.has(inner) or carton.has(outer) }
}

// Both pairs of these two conditions are listed, unless they'd add nothing to a simpler cause.
spec fn has_pairs_of(
  first: Condition,
  second: Condition,
  meetings: [Cause],
  alternatives: [Cause],
  cartons: [Carton],
) -> Bool {
  if not is_within(first, second, cartons) and not is_within(second, first, cartons) {
    (meetings.has(:together(first, second))
        or every it in cartons { not (it.has(first) and it.has(second)) })
      and (alternatives.has(:either(first, second))
        or every it in cartons { it.has(first) or it.has(second) })
  } else {
    true
  }
}

// Leaves out a pair that touches no carton, every carton, or just those of one of its halves, since
// it would add nothing to a simpler cause.
fn pairs(conditions: [Condition], cartons: [Carton]) -> (List<Cause>, List<Cause>) {
  claim result.0.all(it => it is :together(_, _)) and result.1.all(it => it is :either(_, _))
  claim every i, first in conditions {
    every j in i + 1..conditions.size {
      has_pairs_of(first, conditions[j], result.0, result.1, cartons)
    }
  }

  counts = conditions.map(condition => count_with(cartons, condition))
  var meetings = List<Cause>(), alternatives = List<Cause>()
  for i, first in conditions {
    invariant every a in 0..i {
      every b in a + 1..conditions.size {
        has_pairs_of(conditions[a], conditions[b], meetings, alternatives, cartons)
      }
    }

    for j in i + 1..conditions.size {
      // The earlier conditions' pairs stay listed.
      invariant every a in 0..i {
        every b in a + 1..conditions.size {
          has_pairs_of(conditions[a], conditions[b], meetings, alternatives, cartons)
        }
      }

      invariant every b in i + 1..j {
        has_pairs_of(first, conditions[b], meetings, alternatives, cartons)
      }

      second = conditions[j]
      proof counts_compare(first, second, cartons)
      shared = count_with_both(cartons, first, second)
      if shared == min(counts[i], counts[j]) { continue }
      if shared > 0 { meetings.push(:together(first, second)) }
      if counts[i] + counts[j] - shared < cartons.size { alternatives.push(:either(first, second)) }
    }
  }

  (meetings, alternatives)
}

// Says of each carton whether the cause touches it.
fn footprint(cause: Cause, cartons: [Carton]) -> List<Bool> {
  cartons.map(carton => cause.touches(carton))
}

fn group(causes: [Cause], cartons: [Carton]) -> List<Suspect> {
  // Each cause has a suspect, which is named for that cause or an earlier one.
  claim every at, cause in causes {
    any suspect in result {
      suspect.includes(cause) and causes[..at + 1].has(suspect.cause)
    }
  }

  claim every suspect in result {
    causes.has(suspect.cause) and every other in suspect.lookalikes { causes.has(other) }
  }

  claim is_grouped(result, cartons)

  var suspects = List<Suspect>(), places = Map<List<Bool>, Size>()
  for done, cause in causes {
    // `places` finds each suspect by its footprint.
    invariant every touched, at in places {
      at < suspects.size and footprint(suspects[at].cause, cartons) == touched
    }

    // Each suspect is in `places`, so no two share a footprint.
    invariant every at, suspect in suspects { places.get(footprint(suspect.cause, cartons)) == at }
    invariant every suspect in suspects { causes[..done].has(suspect.cause) }

    // Each cause so far has joined its own suspect.
    invariant every place, seen in causes[..done] {
      places.get(footprint(seen, cartons)) is some(at)
        and suspects[at].includes(seen)
        and causes[..place + 1].has(suspects[at].cause)
    }

    touched = footprint(cause, cartons)
    if places.get(touched) is some(at) {
      suspects[at].lookalikes.push(cause)
    } else {
      places[touched] = suspects.size
      suspects.push(Suspect { cause })
    }
  }

  suspects
}
