// What the quality lead can count on, proved of the findings that the page shows her.
import ./evidence {
  Sample, Severity, WeighedSample, counted, head_start, lead_over_every_carton, sample_moves_score,
  tally, weighed_as_every_carton,
}
import ./findings { Findings, Survey, is_assessed }
import ./investigation { Investigation }
import ./next_carton { is_worth_asking, times_sampled }
import ./ranking { Standing, Weight, is_ruled_out, weighed_apart }
import ./sheet { Carton, are_distinct }
import ./suspects { Cause, is_on_sheet, lookalikes_agree, stands_for }

part proofs/guarantees

// A sample misleads if it's clean though the culprit touches its carton, or the other way round.
// The guarantees only ask that of the samples that are counted, so no trace or return misleads.
spec fn times_misled(culprit: Cause, samples: [WeighedSample]) -> Int {
  samples.count(sample => culprit.touches(sample.carton) != (sample.peeled > 0))
}

// Each clean sample has at least as many pairs as the page suggests.
spec fn is_thorough(samples: [WeighedSample], severity: Severity) -> Bool {
  every sample in samples { sample.peeled > 0 or sample.tested >= severity.pairs_to_test }
}

// The harm would be to ship bad shoes. If a condition, a pair, a spell or a fault in every carton
// is to blame, and no more than one sample has misled, then it's still suspected and its cartons
// are held.
pub proof fn no_affected_carton_ships(
  findings: Findings,
  investigation: Investigation,
  survey: Survey,
  culprit: Cause,
) {
  require is_assessed(findings, investigation, survey)
  require is_on_sheet(culprit, investigation.cartons)
    and times_misled(culprit, counted(investigation.samples)) <= 1
  claim any it in findings.remaining {
    stands_for(it.suspect.cause, culprit, investigation.cartons)
  }

  claim every carton in investigation.cartons {
    if culprit.touches(carton) { findings.held.has(carton) }
  }

  own = findings.standings()
      .first_where(it => stands_for(it.suspect.cause, culprit, investigation.cartons))
    else return
  prove every sample in counted(investigation.samples) {
    own.suspect.cause.touches(sample.carton) == culprit.touches(sample.carton)
  }

  one_surprise_is_forgiven(
    own.suspect.cause,
    findings.leader().tally.score,
    counted(investigation.samples),
    investigation.severity,
  )
}

// The opposite harm would be to hold good shoes for ever. If no sample has misled, and she has
// tested as many pairs as the page suggests from every carton that it asked for, then the interview
// ends with just the culprit's cartons on hold, and any that gave a trace or a return.
pub proof fn every_sound_carton_is_released(
  findings: Findings,
  investigation: Investigation,
  survey: Survey,
  culprit: Cause,
) {
  require is_assessed(findings, investigation, survey) and findings.next is none
  require is_on_sheet(culprit, investigation.cartons)
    and times_misled(culprit, counted(investigation.samples)) == 0
  require investigation.out_of_reach.is_empty()
    and is_thorough(counted(investigation.samples), investigation.severity)

  // With fewer cartons, there may be too few samples to clear something off the sheet.
  require investigation.cartons.size >= 8 and are_distinct(investigation.cartons)

  // Where peeling is rare, three clean samples don't make up for these kinds' late start.
  require not (culprit is :either(_, _) | :spell(_) and investigation.severity == :occasional)
  claim findings.held == investigation.cartons.filter(carton => {
    culprit.touches(carton) or any it in investigation.samples {
      it.carton == carton and (it.is_trace() or it.is_return())
    }
  })

  no_affected_carton_ships(findings, investigation, survey, culprit)
  own = findings.remaining.first_where(
    it => stands_for(it.suspect.cause, culprit, investigation.cartons)
  ) else return
  prove every sample in counted(investigation.samples) {
    culprit.touches(sample.carton) == (sample.peeled > 0)
  }

  prove every sample in counted(investigation.samples) {
    own.suspect.cause.touches(sample.carton) == (sample.peeled > 0)
  }

  prove every rival in findings.remaining {
    every carton in investigation.cartons {
      own.suspect.cause.touches(carton) or not rival.suspect.cause.touches(carton)
    }
  } by {
    no_rival_is_wider(findings, investigation, survey, own, rival, carton)
  }

  // So the rest are only held for a failure, and that has to be a trace or a return.
  prove every sample in investigation.samples {
    sample.peeled == 0 or sample.weighed() is none or culprit.touches(sample.carton)
  }

  prove every carton in investigation.cartons {
    (any it in findings.remaining { it.suspect.cause.touches(carton) }) == culprit.touches(carton)
  }

  prove every carton in investigation.cartons {
    culprit.touches(carton) or every it in investigation.samples {
      if it.carton == carton { (it.peeled > 0) == (it.is_trace() or it.is_return()) }
    }
  }
}

// Nor is a carton shipped on failures alone, which can't show where a fault stops. That takes two
// clean samples from cartons that the leader doesn't touch.
pub proof fn release_takes_two_clean_samples(
  findings: Findings,
  investigation: Investigation,
  survey: Survey,
) {
  require is_assessed(findings, investigation, survey)

  spec leader = findings.leader().suspect.cause
  spec spared = investigation.samples.count(it => it.peeled == 0 and not leader.touches(it.carton))
  claim spared >= 2 or every carton in investigation.cartons { findings.held.has(carton) }

  if leader is :off_sheet { return }

  // A fault in every carton has to be cleared first, and one sample can't put it that far behind.
  prove is_on_sheet(:everywhere, investigation.cartons)
  widest = findings.standings()
      .first_where(it => stands_for(it.suspect.cause, :everywhere, investigation.cartons))
    else return
  (samples, severity) = (counted(investigation.samples), investigation.severity)
  prove every sample in samples { widest.suspect.cause.touches(sample.carton) }
  weighed_as_every_carton(widest.suspect.cause, samples, severity)
  lead_over_every_carton(leader, samples, severity)
  clean_samples_all_count(leader, investigation.samples)
  prove findings.leader().tally == tally(leader, samples, severity)
  prove samples.count(it => it.peeled > 0 and not widest.suspect.cause.touches(it.carton)) == 0
  prove spared >= 2
    or not is_ruled_out(widest.suspect.cause, findings.leader().tally.score, samples, severity)
  prove spared >= 2 or findings.remaining.has(widest)
}

// Whatever else is known, a clean sample can't clear a suspect unless it's from a carton that the
// suspect touches, and an earlier clean sample was too.
pub proof fn one_clean_sample_clears_nothing(
  was: Findings,
  earlier: Investigation,
  clean: Sample,
  now: Findings,
  later: Investigation,
  survey: Survey,
  standing: Standing,
) {
  require is_assessed(was, earlier, survey) and is_assessed(now, later, survey)
  require later.samples == earlier.samples + [clean] and later.severity == earlier.severity
  require clean.peeled == 0 and was.remaining.has(standing)
  require not standing.suspect.cause.touches(clean.carton)
    or not earlier.samples.any(it => it.peeled == 0 and standing.suspect.cause.touches(it.carton))
  claim any it in now.remaining { it.suspect == standing.suspect }

  (earlier_counted, later_counted) = (counted(earlier.samples), counted(later.samples))
  latest = clean.weighed() else return
  prove later_counted == earlier_counted + [latest]

  // No score rises, so the leader's doesn't.
  prove now.standings().has(now.leader()) and survey.suspects.has(now.leader().suspect)

  rival = was.standings().first_where(it => it.suspect == now.leader().suspect) else return
  sample_moves_score(rival.suspect.cause, earlier_counted, latest, later_counted, later.severity)
  prove now.leader().tally.score <= rival.tally.score <= was.leader().tally.score
  prove was.standings().has(standing) and survey.suspects.has(standing.suspect)
  own = now.standings().first_where(it => it.suspect == standing.suspect) else return
  scores = (was.leader().tally.score, now.leader().tally.score)
  first_clean_sample_is_forgiven(
    standing.suspect.cause, scores.0, scores.1, earlier_counted, latest, later_counted,
    later.severity,
  )
  prove now.remaining.has(own)
}

// Traces and returns can be added anywhere among the samples, or taken out, and that changes no
// suspect, no chance and no question.
pub proof fn traces_and_returns_count_neither_way(
  one: Findings,
  first: Investigation,
  other: Findings,
  second: Investigation,
  survey: Survey,
) {
  require is_assessed(one, first, survey) and is_assessed(other, second, survey)
  require counted(first.samples) == counted(second.samples)
  require first.severity == second.severity and first.out_of_reach == second.out_of_reach
  claim one.remaining == other.remaining and one.cleared == other.cleared
  claim one.total_weight == other.total_weight and identical(one.suspicions, other.suspicions)
  claim one.next == other.next
}

// A better score never has a lower chance. It has a higher one unless it's too far behind the
// leader for a weight to show the difference, and no chance is ever zero.
pub proof fn chances_keep_the_order(
  findings: Findings,
  investigation: Investigation,
  survey: Survey,
  one: Standing,
  other: Standing,
) {
  require is_assessed(findings, investigation, survey)
  require findings.standings().has(one) and findings.standings().has(other)

  spec is_near = findings.leader().tally.score - one.tally.score < weighed_apart
  claim 0.0 < findings.chance(one.weight) <= 1.0
  claim if one.tally.score >= other.tally.score {
    findings.chance(one.weight) >= findings.chance(other.weight)
  }

  claim if one.tally.score > other.tally.score and is_near {
    findings.chance(one.weight) > findings.chance(other.weight)
  }

  // Each weight is a part of the total.
  prove one.weight <= findings.total_weight and other.weight <= findings.total_weight
  shares_keep_order(findings, one.weight, other.weight)
}

// A fault in every carton is always a suspect, and its tally is the same whatever it's named for.
pub proof fn every_carton_is_suspected(
  findings: Findings,
  investigation: Investigation,
  survey: Survey,
) {
  require is_assessed(findings, investigation, survey)
  claim any widest in findings.standings() {
    stands_for(widest.suspect.cause, :everywhere, investigation.cartons)
      and widest.tally == tally(:everywhere, counted(investigation.samples), investigation.severity)
  }

  widest = findings.standings()
      .first_where(it => stands_for(it.suspect.cause, :everywhere, investigation.cartons))
    else return
  weighed_as_every_carton(
    widest.suspect.cause,
    counted(investigation.samples),
    investigation.severity,
  )
}

// A suspect that touches fewer cartons only gets more likely than a fault in every carton by a
// clean sample from one of the rest.
pub proof fn only_clean_samples_narrow_a_fault(
  findings: Findings,
  investigation: Investigation,
  survey: Survey,
  narrower: Standing,
) {
  require is_assessed(findings, investigation, survey) and findings.standings().has(narrower)
  require investigation.cartons.any(carton => not narrower.suspect.cause.touches(carton))
  require every sample in investigation.samples {
    sample.peeled > 0 or narrower.suspect.cause.touches(sample.carton)
  }

  claim any widest in findings.standings() {
    stands_for(widest.suspect.cause, :everywhere, investigation.cartons)
      and widest.tally.score >= narrower.tally.score
      and findings.chance(widest.weight) >= findings.chance(narrower.weight)
  }

  every_carton_is_suspected(findings, investigation, survey)
  widest = findings.standings().first_where(it => {
    stands_for(it.suspect.cause, :everywhere, investigation.cartons)
      and it.tally == tally(:everywhere, counted(investigation.samples), investigation.severity)
  }) else return

  lead_over_every_carton(
    narrower.suspect.cause,
    counted(investigation.samples),
    investigation.severity,
  )
  prove counted(investigation.samples)
      .count(it => it.peeled == 0 and not narrower.suspect.cause.touches(it.carton))
    == 0
  prove widest.tally.score >= narrower.tally.score
  chances_keep_the_order(findings, investigation, survey, widest, narrower)
}
