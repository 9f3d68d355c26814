// Chooses the carton whose test would best separate the remaining suspects.
import ./companions { Companions }
import ./evidence { WeighedSample }
import ./ranking { Standing, all_hold_everything }
import ./sheet { Carton, Condition }
import ./suspects { Cause }

// No carton is asked for more often than this, so every interview ends.
pub const most_samples = 3

// Companions are only worth separating while each has this chance of being part of the cause.
const notable_suspicion = 0.05

// How the remaining suspects' weight divides over whether one carton is affected.
pub data Split { affected: Int, sound: Int }

// How sure a cause is that the carton is affected, in thirds. Something off the sheet could be in
// any carton, but isn't in most.
fn thirds_affected(cause: Cause, carton: Carton) -> Int {
  if cause is :off_sheet { 1 } else if cause.touches(carton) { 3 } else { 0 }
}

spec fn may_spare(cause: Cause, carton: Carton) -> Bool {
  cause is :off_sheet or not cause.touches(carton)
}

pub fn split_by(carton: Carton, remaining: [Standing]) -> Split {
  claim result.affected >= 0 and result.sound >= 0
  claim (result.affected > 0) == any it in remaining { it.suspect.cause.touches(carton) }
  claim (result.sound > 0) == any it in remaining { may_spare(it.suspect.cause, carton) }

  // Each suspect's weight is shared out in thirds, and only something off the sheet is on both
  // sides.
  claim result.affected + result.sound == 3 * remaining.sum(it => Int(it.weight))
  claim result.affected == remaining.sum(it => {
    if it.suspect.cause is :off_sheet {
      Int(it.weight)
    } else if it.suspect.cause.touches(carton) {
      3 * it.weight
    } else {
      0
    }
  })

  var split = Split { affected: 0, sound: 0 }
  for standing in remaining {
    thirds = thirds_affected(standing.suspect.cause, carton)
    split.affected += standing.weight * thirds
    split.sound += standing.weight * (3 - thirds)
  }

  split
}

// The weight that the test will speak against, whichever way it turns out.
fn evenness(carton: Carton, remaining: [Standing]) -> Int {
  split = split_by(carton, remaining)
  min(split.affected, split.sound)
}

pub fn times_sampled(carton: Carton, samples: [WeighedSample]) -> Size {
  samples.count(sample => sample.carton == carton)
}

pub spec fn is_suspected(pair: Companions, suspicions: Map<Condition, F64>) -> Bool {
  (suspicions.get(pair.first) else 0.0) >= 0.05 and (suspicions.get(pair.second) else 0.0) >= 0.05
}

// The companions that are both under suspicion, with the most suspected first.
pub fn suspected(companions: [Companions], suspicions: Map<Condition, F64>) -> List<Companions> {
  claim every pair in result { companions.has(pair) and is_suspected(pair, suspicions) }
  claim every pair in companions { result.has(pair) or not is_suspected(pair, suspicions) }

  companions
    .filter(pair => lesser_suspicion(pair, suspicions) >= notable_suspicion)
    .sorted_by(pair => -lesser_suspicion(pair, suspicions))
}

fn lesser_suspicion(pair: Companions, suspicions: Map<Condition, F64>) -> F64 {
  min(suspicions.get(pair.first) else 0.0, suspicions.get(pair.second) else 0.0)
}

fn parts_any(carton: Carton, companions: [Companions]) -> Bool {
  companions.any(pair => pair.came_apart_in(carton))
}

// A carton is worth half as much again if companions came apart in it, and a third as much for
// each sample that it has already given.
table bonus(parts_companions: Bool, earlier_samples: Size) -> Int {
  true  | 0 => 27
  false | 0 => 18
  true  | 1 => 9
  false | 1 => 6
  true  | 2 => 3
  false | 2 => 2
  _     | _ => 0
}

claim every earlier in 0..most_samples { bonus(true, earlier) * 2 == bonus(false, earlier) * 3 }
claim every earlier in 1..most_samples { bonus(false, earlier) * 3 == bonus(false, earlier - 1) }

fn worth(
  carton: Carton,
  remaining: [Standing],
  samples: [WeighedSample],
  companions: [Companions],
) -> Int {
  evenness(carton, remaining) * bonus(parts_any(carton, companions), times_sampled(carton, samples))
}

pub spec fn is_worth_asking(
  carton: Carton,
  remaining: [Standing],
  samples: [WeighedSample],
) -> Bool {
  remaining.size > 1
    and (any it in remaining {
      not it.suspect.includes(:everywhere) and not it.suspect.includes(:off_sheet)
    })
    and times_sampled(carton, samples) < most_samples
    and (any it in remaining { it.suspect.cause.touches(carton) })
    and (any it in remaining { may_spare(it.suspect.cause, carton) })
}

// The other carton is worth no more. And if the two were sampled as often, a more even split only
// loses to one where companions came apart, and one where they came apart only loses to a more even
// split.
pub spec fn is_preferred(
  chosen: Carton,
  other: Carton,
  remaining: [Standing],
  samples: [WeighedSample],
  companions: [Companions],
) -> Bool {
  lead = evenness(chosen, remaining) - evenness(other, remaining)
  worth(other, remaining, samples, companions) <= worth(chosen, remaining, samples, companions)
    and if times_sampled(other, samples) == times_sampled(chosen, samples) {
      match (parts_any(chosen, companions), parts_any(other, companions)) {
        (true, false) => true
        (false, true) => lead > 0
        else => lead >= 0
      }
    }
}

pub fn choose(
  within_reach: [Carton],
  remaining: [Standing],
  samples: [WeighedSample],
  companions: [Companions],
) -> Carton? {
  // She's never sent to a carton that the suspects agree about, and the interview doesn't end while
  // there's one that they disagree about, unless all that's left is a fault in every carton and
  // something off the sheet.
  claim if result is some(chosen) {
    within_reach.has(chosen) and is_worth_asking(chosen, remaining, samples)
  }

  claim if result is none {
    every carton in within_reach { not is_worth_asking(carton, remaining, samples) }
  }

  claim if result is some(chosen) {
    every other in within_reach { is_preferred(chosen, other, remaining, samples, companions) }
  }

  if remaining.size <= 1 or all_hold_everything(remaining) { return none }
  var best: Carton? = none
  var best_worth = 0
  for done, carton in within_reach {
    invariant match best {
      some(it) =>
        within_reach.has(it) and 0 < best_worth == worth(it, remaining, samples, companions)
      none => best_worth == 0
    }

    invariant every it in within_reach[..done] {
      worth(it, remaining, samples, companions) returns _
        and worth(it, remaining, samples, companions) <= best_worth
    }

    own_worth = worth(carton, remaining, samples, companions)
    if own_worth > best_worth { (best, best_worth) = (carton, own_worth) }
  }

  best
}
