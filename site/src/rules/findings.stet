// Puts the rules together, to say where an investigation stands.
import ./companions { Companions, Twins, inseparable, usual_companions }
import ./evidence { Sample, counted, head_start, tally, weighed_only }
import ./holds { has_failed, hold_list }
import ./investigation { Investigation }
import ./next_carton { choose, is_preferred, is_suspected, is_worth_asking, suspected }
import ./ranking {
  Standing, all_hold_everything, filtering_keeps_order, is_best_first, is_ruled_out, keeps_order,
  rank, suspicions, total_weight,
}
import ./sheet { Carton, Condition, conditions_of }
import ./suspects { Cause, Suspect, line_up }

// What the sheet says by itself, which no sample changes.
pub type Survey {
  pub readonly cartons: List<Carton>,
  pub readonly conditions: List<Condition>,
  pub readonly suspects: List<Suspect>,
  pub readonly twins: List<Twins>,
  pub readonly companions: List<Companions>,
}
  claim line_up(@cartons) returns _ and @suspects == line_up(@cartons)
  claim inseparable(@cartons) returns _ and @twins == inseparable(@cartons)
  claim usual_companions(@cartons) returns _ and @companions == usual_companions(@cartons)

pub fn Survey.new(cartons: [Carton]) -> Survey {
  Survey {
    cartons,
    conditions: conditions_of(cartons),
    suspects: line_up(cartons),
    twins: inseparable(cartons),
    companions: usual_companions(cartons),
  }
}

// Why no explanation has any support.
pub type Lack =
  | nothing_peeled
  | only_traces
  | only_returns  // Some failures are returns, and any others are traces.

pub type Stage =
  | nothing_to_explain(Lack)  // No weighed sample has failed.
  | searching
  | confirming  // One suspect is more likely than all the others together.
  | settled     // Only one suspect remains.
  | all_held    // Only a fault in every carton and something off the sheet remain.
  | stuck       // Several remain, and no carton is left that could separate them.

pub data Findings {
  remaining: List<Standing>,  // The best supported is first.
  cleared: List<Standing>,
  total_weight: Int,
  suspicions: Map<Condition, F64>,
  companions: List<Companions>,  // These are the ones that are under suspicion.
  held: List<Carton>,
  next: Carton?,
  failed: List<Carton>,
  has_returns: Bool,
  stage: Stage,
}

pub spec fn Findings.standings(self) -> [Standing] { @remaining + @cleared }

// This is what the page calls, so its claims pass on the rules, and guarantees.stet builds on them.
pub fn assess(investigation: Investigation, survey: Survey) -> Findings {
  require survey.cartons == investigation.cartons

  spec cartons = investigation.cartons
  spec all_samples = investigation.samples
  spec weighed = counted(all_samples)
  spec severity = investigation.severity

  // Each suspect is listed once, with its own tally, and the leader has the best score.
  claim result.standings().size == survey.suspects.size
  claim every suspect in survey.suspects {
    any it in result.standings() { it.suspect == suspect }
  }

  claim result.remaining.size > 0
  claim every it in result.standings() {
    survey.suspects.has(it.suspect)
      and it.tally == tally(it.suspect.cause, weighed, severity)
      and it.tally.score <= result.leader().tally.score
  }

  // The chances share out all of the weight, and keep the scores' order, as the lists do.
  claim result.total_weight == result.standings().sum(it => Int(it.weight))
  claim every one in result.standings() {
    every other in result.standings() { keeps_order(one, other, result.leader()) }
  }

  claim is_best_first(result.remaining) and is_best_first(result.cleared)

  // The rule for clearing decides which list it's in.
  claim every it in result.remaining {
    not is_ruled_out(it.suspect.cause, result.leader().tally.score, weighed, severity)
  }

  claim every it in result.cleared {
    is_ruled_out(it.suspect.cause, result.leader().tally.score, weighed, severity)
  }

  claim every it in result.cleared { it.weight * 64 <= result.leader().weight }

  // The hold list has exactly the cartons that a remaining suspect touches, and those that failed.
  claim result.failed == cartons.filter(carton => {
    any sample in all_samples { sample.carton == carton and sample.peeled > 0 }
  })

  claim result.held == cartons.filter(carton => {
    (any it in result.remaining { it.suspect.cause.touches(carton) })
      or any sample in all_samples { sample.carton == carton and sample.peeled > 0 }
  })

  claim (result.stage is not :nothing_to_explain(_)) == any sample in weighed { sample.peeled > 0 }
  claim result.has_returns == any sample in all_samples { sample.tested is none }

  // The companions that count are the usual ones that are both under suspicion.
  claim every pair in result.companions {
    survey.companions.has(pair) and is_suspected(pair, result.suspicions)
  }

  claim every pair in survey.companions {
    result.companions.has(pair) or not is_suspected(pair, result.suspicions)
  }

  // There's a question for as long as one is worth asking, and no carton would make a better one.
  claim match result.next {
    some(chosen) => investigation.can_reach(chosen)
      and is_worth_asking(chosen, result.remaining, weighed)
      and every other in cartons {
        if investigation.can_reach(other) {
          is_preferred(chosen, other, result.remaining, weighed, result.companions)
        }
      }
    none => every carton in cartons {
      not (investigation.can_reach(carton) and is_worth_asking(carton, result.remaining, weighed))
    }
  }

  weighed_samples = weighed_only(investigation.samples)
  standings = rank(survey.suspects, weighed_samples, investigation.severity)
  remaining = standings.filter(standing => standing.remains)
  cleared = standings.filter(standing => not standing.remains)
  prove remaining.size > 0 and remaining[0] == standings[0]
  proof filtering_keeps_order(standings)
  proof permutation_partition(standings, it => it.remains, it => not it.remains)
  prove every carton in cartons {
    (any it in remaining { it.suspect.cause.touches(carton) })
      == any it in standings { it.remains and it.suspect.cause.touches(carton) }
  }

  chances = suspicions(standings)
  companions = suspected(survey.companions, chances)
  within_reach = investigation.cartons.filter(carton => not investigation.out_of_reach.has(carton))
  next = choose(within_reach, remaining, weighed_samples, companions)
  total = total_weight(standings)
  stage = if weighed_samples.all(sample => sample.is_clean()) {
    Stage.nothing_to_explain(lack_in(investigation.samples))
  } else {
    stage_of_search(remaining, total, next)
  }

  Findings {
    next,
    held: hold_list(investigation.cartons, investigation.samples, standings),
    remaining,
    cleared,
    total_weight: total,
    suspicions: chances,
    companions,
    failed: investigation.cartons.filter(carton => has_failed(carton, investigation.samples)),
    has_returns: investigation.samples.any(sample => sample.is_return()),
    stage,
  }
}

fn lack_in(samples: [Sample]) -> Lack {
  if samples.any(sample => sample.is_return()) { return :only_returns }
  if samples.any(sample => sample.is_trace()) { :only_traces } else { :nothing_peeled }
}

fn stage_of_search(remaining: [Standing], total: Int, next: Carton?) -> Stage {
  if remaining.size == 1 { return :settled }
  if all_hold_everything(remaining) { return :all_held }
  if next is none { return :stuck }
  if remaining[0].weight * 2 > total { :confirming } else { :searching }
}

// Whether `findings` is what `assess` gives the page.
pub spec fn is_assessed(findings: Findings, investigation: Investigation, survey: Survey) -> Bool {
  survey.cartons == investigation.cartons
    and assess(investigation, survey) returns _
    and identical(findings, assess(investigation, survey))
}

pub fn Findings.leader(self) -> read Standing { @remaining[0] }

// Turns a weight into a chance from 0 to 1.
pub fn Findings.chance(self, weight: Int) -> F64 { F64(weight) / F64(@total_weight) }

// The conditions whose chance of being part of the cause may belong to something else: those with a
// twin, and those that a suspect with a chance of at least 5% is unsure of.
pub fn Findings.shared(self, survey: Survey) -> List<Condition> {
  likely = @remaining.filter(standing => standing.weight * 20 >= @total_weight)
  survey.conditions.filter(condition => {
    survey.twins.any(it => it.first == condition or it.second == condition)
      or likely.any(standing => standing.suspect.is_unsure_of(condition))
  })
}

// The best supported suspect that would gain from this result. Something off the sheet allows
// either result, so it's only named if nothing else expects this one.
pub fn Findings.favored(self, carton: Carton, has_peeled: Bool) -> Cause? {
  causes = @remaining.map(standing => standing.suspect.cause)
  causes.first_where(cause => cause is not :off_sheet and cause.touches(carton) == has_peeled)
    else causes.first_where(cause => cause is :off_sheet)
}

// The best supported condition, pair or spell that fits the samples at least as well as the leader,
// head starts aside.
pub fn Findings.as_good_a_fit(self) -> Cause? {
  (@remaining + @cleared)
    .first_where(
      it => it.suspect.cause is not :off_sheet | :everywhere and fit(it) >= fit(@leader())
    )
    .map(it => it.suspect.cause)
}

fn fit(standing: Standing) -> Int { standing.tally.score - head_start(standing.suspect.cause) }

pub fn Findings.standing_of(self, cause: Cause) -> Standing {
  @remaining.first_where(it => it.suspect.cause == cause)
    else @cleared.first_where(it => it.suspect.cause == cause)
    else panic("the cause is one of this sheet's suspects")
}
