// Ranks the suspects by the evidence, and decides which of them remain.
import ./evidence { WeighedSample, Severity, Tally, points_to_double, tally }
import ./sheet { Condition }
import ./suspects { Cause, Suspect }

part proofs/ranking

// A suspect this many points behind the leader is 64 times less likely.
const far_behind = 60

const leader_weight = 1_000_000_000

// A suspect's odds, on a scale where the leader has the most. They never reach zero.
pub type Weight = Int where 1 <= it <= leader_weight

pub data Standing { suspect: Suspect, tally: Tally, weight: Weight, remains: Bool }

// A suspect is cleared once it's far behind and two samples have spoken against it in the same way.
// Where those are failures that it can't explain, it has to be far behind without counting its
// clean samples, so that a first clean sample can never be what tips it over.
fn is_cleared(own: Tally, best_score: Int) -> Bool {
  (own.clean_samples >= 2 and own.score + far_behind <= best_score)
    or (own.missed_failures >= 2 and own.score + own.doubt + far_behind <= best_score)
}

fn best_score(suspects: [Suspect], samples: [WeighedSample], severity: Severity) -> Int {
  suspects.map(suspect => tally(suspect.cause, samples, severity).score).max() else 0
}

// The weight for each number of points behind the leader, until it's down to 1. It's a table so
// that the proofs can read it, which they couldn't do with `exp2`.
const weights: List<Weight> = List.filled_by(30 * points_to_double, points_behind => {
  odds = (F64(-points_behind) / F64(points_to_double)).exp2()
  (odds * F64(leader_weight)).to_int_clamped(1, leader_weight)
})

fn weigh(points_behind: Int) -> Weight { weights[min(points_behind, weights.size - 1)] }

// Up to this many points behind, or 33 million times less likely, each point shows in a weight.
pub const weighed_apart = 250

// A better score never has less weight, and has more unless both are lost in the rounding.
pub spec fn keeps_order(one: Standing, other: Standing, leader: Standing) -> Bool {
  (if one.tally.score >= other.tally.score { one.weight >= other.weight })
    and if one.tally.score > max(other.tally.score, leader.tally.score - weighed_apart) {
      one.weight > other.weight
    }
}

pub spec fn is_best_first(standings: [Standing]) -> Bool {
  every at, standing in standings {
    every earlier in 0..at { standings[earlier].tally.score >= standing.tally.score }
  }
}

// The rule for clearing as README.md words it, for the claims to hold `is_cleared` to.
pub spec fn is_ruled_out(
  cause: Cause,
  leading_score: Int,
  samples: [WeighedSample],
  severity: Severity,
) -> Bool {
  clean = samples.count(it => it.peeled == 0 and cause.touches(it.carton))
  unexplained = samples.count(it => it.peeled > 0 and not cause.touches(it.carton))
  gap = leading_score - tally(cause, samples, severity).score
  gap_from_failures =
    leading_score - tally(cause, samples.filter(it => it.peeled > 0), severity).score
  (clean >= 2 and gap >= 60) or (unexplained >= 2 and gap_from_failures >= 60)
}

fn judge(suspect: Suspect, best: Int, samples: [WeighedSample], severity: Severity) -> Standing {
  claim result.remains != is_ruled_out(suspect.cause, best, samples, severity)
  claim result.remains or result.weight * 64 <= leader_weight
  claim if result.tally.score == best { result.weight == leader_weight }
  claim (result.weight * 64 <= leader_weight) == (best - result.tally.score >= 60)

  own = tally(suspect.cause, samples, severity)
  weight = weigh(best - own.score)
  proof score_from_failures(suspect.cause, samples, severity)
  proof weights_fall(best - own.score, best - own.score)
  Standing { suspect, tally: own, weight, remains: not is_cleared(own, best) }
}

// Puts the best supported suspect first. The simpler of two that tie comes first.
pub fn rank(suspects: [Suspect], samples: [WeighedSample], severity: Severity) -> List<Standing> {
  claim result.size == suspects.size
  claim every suspect in suspects {
    any standing in result { standing.suspect == suspect }
  }

  claim every standing in result {
    suspects.has(standing.suspect)
      and standing.tally == tally(standing.suspect.cause, samples, severity)
  }

  claim every standing in result { standing.tally.score <= result[0].tally.score }
  claim if not suspects.is_empty() { result[0].remains }
  claim is_best_first(result)
  claim every one in result {
    every other in result { keeps_order(one, other, result[0]) }
  }

  // Suspects are cleared by the rule and by nothing else, and its 60 points are a factor of 64.
  claim every standing in result {
    standing.remains
      != is_ruled_out(standing.suspect.cause, result[0].tally.score, samples, severity)
  }

  claim every standing in result {
    (standing.weight * 64 <= result[0].weight)
      == (result[0].tally.score - standing.tally.score >= 60)
  }

  claim every standing in result { standing.remains or standing.weight * 64 <= result[0].weight }

  best = best_score(suspects, samples, severity)
  var standings = suspects.map(suspect => judge(suspect, best, samples, severity))
  standings.sort_by(standing => -standing.tally.score)
  prove if not suspects.is_empty() {
    standings[0].tally.score == best and standings[0].weight == leader_weight
  }

  prove every standing in standings {
    standing.tally.score <= best and standing.weight == weigh(best - standing.tally.score)
  }

  prove every one in standings {
    every other in standings { keeps_order(one, other, standings[0]) }
  } by {
    (high, low) = (max(one.tally.score, other.tally.score), min(one.tally.score, other.tally.score))
    weights_fall(best - high, best - low)
  }

  standings
}

// Whether there's nothing here but a fault in every carton and something off the sheet.
pub fn all_hold_everything(standings: [Standing]) -> Bool {
  standings.all(it => it.suspect.includes(:everywhere) or it.suspect.includes(:off_sheet))
}

pub fn total_weight(standings: [Standing]) -> Int {
  standings.sum(standing => Int(standing.weight))
}

// For each condition, the chance from 0 to 1 that it's part of the cause.
pub fn suspicions(standings: [Standing]) -> Map<Condition, F64> {
  total = F64(total_weight(standings))
  var chances = Map<Condition, F64>()
  for standing in standings {
    for condition in standing.suspect.conditions() {
      chances.get_or_insert(condition, 0.0) += F64(standing.weight) / total
    }
  }

  chances
}
