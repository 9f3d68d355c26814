// Puts the rules together, to say where an investigation stands.
import ./companions { Companions, Twins, inseparable, usual_companions }
import ./holds { has_failed, hold_list }
import ./investigation { Investigation }
import ./next_carton { choose, suspected }
import ./ranking { Standing, all_hold_everything, rank, suspicions, total_weight }
import ./sheet { Carton, Condition, conditions_of }
import ./suspects { Cause, Suspect, line_up }

// What the sheet says by itself, which no sample changes.
pub data Survey {
  conditions: List<Condition>,
  suspects: List<Suspect>,
  twins: List<Twins>,
  companions: List<Companions>,
}

pub fn survey(cartons: [Carton]) -> Survey {
  Survey {
    conditions: conditions_of(cartons),
    suspects: line_up(cartons),
    twins: inseparable(cartons),
    companions: usual_companions(cartons),
  }
}

pub type Stage =
  | nothing_peeled  // With no failure to explain, no explanation has any support.
  | searching
  | confirming  // One suspect is more likely than all the others together.
  | settled     // Only one suspect remains.
  | all_held    // Only a fault in every carton and something off the sheet remain.
  | stuck       // Several remain, and no carton is left that could separate them.

pub data Findings {
  remaining: List<Standing>,  // The best supported is first.
  cleared: List<Standing>,
  total_weight: Int,
  suspicions: Map<Condition, F64>,
  companions: List<Companions>,  // These are the ones that are under suspicion.
  held: List<Carton>,
  next: Carton?,
  failed: List<Carton>,
}

pub fn assess(investigation: Investigation, sheet: Survey) -> Findings {
  samples = investigation.samples
  standings = rank(sheet.suspects, samples, investigation.severity)
  remaining = standings.filter(standing => standing.remains)
  chances = suspicions(standings)
  companions = suspected(sheet.companions, chances)
  within_reach = investigation.cartons.filter(carton => not investigation.out_of_reach.has(carton))
  Findings {
    next: choose(within_reach, remaining, samples, companions),
    held: hold_list(investigation.cartons, samples, standings),
    remaining,
    cleared: standings.filter(standing => not standing.remains),
    total_weight: total_weight(standings),
    suspicions: chances,
    companions,
    failed: investigation.cartons.filter(carton => has_failed(carton, samples)),
  }
}

pub fn Findings.leader(self) -> read Standing { @remaining[0] }

// Turns a weight into a chance from 0 to 1.
pub fn Findings.chance(self, weight: Int) -> F64 { F64(weight) / F64(@total_weight) }

pub fn Findings.stage(self) -> Stage {
  if @failed.is_empty() { return :nothing_peeled }
  if @remaining.size == 1 { return :settled }
  if all_hold_everything(@remaining) { return :all_held }
  if @next is none { return :stuck }
  if @chance(@leader().weight) > 0.5 { :confirming } else { :searching }
}

// The best supported suspect that would gain from this result. Something off the sheet allows
// either result, so it's only named if nothing else expects this one.
pub fn Findings.favored(self, carton: Carton, has_peeled: Bool) -> Cause? {
  causes = @remaining.map(standing => standing.suspect.cause)
  causes.first_where(cause => cause is not :unrecorded and cause.touches(carton) == has_peeled)
    else causes.first_where(cause => cause is :unrecorded)
}

pub fn Findings.standing_of(self, cause: Cause) -> Standing {
  @remaining.first_where(it => it.suspect.cause == cause)
    else @cleared.first_where(it => it.suspect.cause == cause)
    else panic("the cause is one of this sheet's suspects")
}
