// The smaller facts that the guarantees rest on.
part of guarantees

proof fn one_surprise_is_forgiven(
  cause: Cause,
  leading_score: Int,
  samples: [WeighedSample],
  severity: Severity,
) {
  require times_misled(cause, samples) <= 1
  claim not is_ruled_out(cause, leading_score, samples, severity)
}

proof fn first_clean_sample_is_forgiven(
  cause: Cause,
  lead_before: Int,
  lead_after: Int,
  earlier: [WeighedSample],
  clean: WeighedSample,
  later: [WeighedSample],
  severity: Severity,
) {
  require later == earlier + [clean] and clean.peeled == 0 and lead_after <= lead_before
  require not cause.touches(clean.carton)
    or not earlier.any(it => it.peeled == 0 and cause.touches(it.carton))
  require not is_ruled_out(cause, lead_before, earlier, severity)
  claim not is_ruled_out(cause, lead_after, later, severity)

  sample_moves_score(cause, earlier, clean, later, severity)
  prove later.filter(it => it.peeled > 0) == earlier.filter(it => it.peeled > 0)
}

// No clean sample is a trace or a return.
proof fn clean_samples_all_count(cause: Cause, samples: [Sample]) {
  claim counted(samples).count(it => it.peeled == 0 and not cause.touches(it.carton))
    == samples.count(it => it.peeled == 0 and not cause.touches(it.carton))

  if samples.size > 0 { clean_samples_all_count(cause, samples[1..]) }
}

// Dividing by the total rounds, but never enough to swap two weights or make them level.
proof fn shares_keep_order(findings: Findings, one: Weight, other: Weight) {
  require one <= findings.total_weight and other <= findings.total_weight
  claim 0.0 < findings.chance(one) <= 1.0
  claim if one >= other { findings.chance(one) >= findings.chance(other) }
  claim if one > other { findings.chance(one) > findings.chance(other) }
}

// If a rival touched a carton that the right suspect doesn't, the interview wouldn't have ended
// without three clean samples from it, and those would have cleared the rival.
proof fn no_rival_is_wider(
  findings: Findings,
  investigation: Investigation,
  survey: Survey,
  own: Standing,
  rival: Standing,
  carton: Carton,
) {
  require is_assessed(findings, investigation, survey) and findings.next is none
  require investigation.out_of_reach.is_empty()
    and is_thorough(counted(investigation.samples), investigation.severity)
  require investigation.cartons.size >= 8 and are_distinct(investigation.cartons)
  require findings.remaining.has(own)
    and findings.remaining.has(rival)
    and investigation.cartons.has(carton)
  require own.suspect.cause is not :off_sheet
  require not (own.suspect.cause is :either(_, _) | :spell(_)
    and investigation.severity == :occasional)
  require every sample in counted(investigation.samples) {
    own.suspect.cause.touches(sample.carton) == (sample.peeled > 0)
  }

  claim own.suspect.cause.touches(carton) or not rival.suspect.cause.touches(carton)

  (right, wrong, samples) = (own.suspect.cause, rival.suspect.cause, counted(investigation.samples))
  if right.touches(carton) or not wrong.touches(carton) { return }
  prove findings.standings().has(own) and survey.suspects.has(own.suspect)

  // The right suspect spares this carton, so it stands for no cause that touches them all.
  if own.suspect.includes(:everywhere) {
    lookalikes_agree(survey.cartons, own.suspect, :everywhere)
  }

  if own.suspect.includes(:off_sheet) { lookalikes_agree(survey.cartons, own.suspect, :off_sheet) }

  prove findings.remaining.size > 1
  prove not is_worth_asking(carton, findings.remaining, samples)

  // The two disagree about the carton, so the only reason not to ask is that it has given its
  // three.
  prove times_sampled(carton, samples) >= 3
  if wrong is :off_sheet {
    prove every other in investigation.cartons { times_sampled(other, samples) >= 3 } by {
      prove not is_worth_asking(other, findings.remaining, samples)
    }

    samples_add_up(investigation.cartons, samples)
  }

  wider_rival_is_cleared(
    right,
    wrong,
    carton,
    findings.leader().tally.score,
    samples,
    investigation.severity,
  )
}

proof fn wider_rival_is_cleared(
  right: Cause,
  wrong: Cause,
  carton: Carton,
  leading_score: Int,
  samples: [WeighedSample],
  severity: Severity,
) {
  require right is not :off_sheet
    and not (right is :either(_, _) | :spell(_) and severity == :occasional)
  require every sample in samples { right.touches(sample.carton) == (sample.peeled > 0) }
  require is_thorough(samples, severity) and tally(right, samples, severity).score <= leading_score
  require wrong.touches(carton)
    and not right.touches(carton)
    and times_sampled(carton, samples) >= 3
  require wrong is not :off_sheet or samples.size >= 24
  claim is_ruled_out(wrong, leading_score, samples, severity)

  rival_falls_behind(right, wrong, carton, samples, severity)
}

// A cause that fits every sample gains on any other with each one from a carton that only the other
// touches, and on something off the sheet with each one at all.
proof fn rival_falls_behind(
  right: Cause,
  wrong: Cause,
  carton: Carton,
  samples: [WeighedSample],
  severity: Severity,
) {
  require right is not :off_sheet and wrong.touches(carton) and not right.touches(carton)
  require every sample in samples { right.touches(sample.carton) == (sample.peeled > 0) }
  require is_thorough(samples, severity)

  spec gain = (tally(right, samples, severity).score - head_start(right))
    - (tally(wrong, samples, severity).score - head_start(wrong))
  spec times = times_sampled(carton, samples)
  claim samples.count(it => it.peeled == 0 and wrong.touches(it.carton)) >= times
  claim if wrong is :off_sheet {
    gain >= 5 * samples.size
  } else if severity == :occasional {
    gain >= 30 * times
  } else {
    gain >= 35 * times
  }

  if samples.size > 0 {
    rival_falls_behind(right, wrong, carton, samples[1..], severity)
  }
}

proof fn samples_add_up(cartons: [Carton], samples: [WeighedSample]) {
  require are_distinct(cartons) and every carton in cartons { times_sampled(carton, samples) >= 3 }
  claim samples.count(sample => cartons.has(sample.carton)) >= 3 * cartons.size

  last = cartons.last() else return
  rest = cartons[..cartons.size - 1]
  samples_add_up(rest, samples)
  prove samples.count(it => cartons.has(it.carton))
    == samples.count(it => rest.has(it.carton)) + times_sampled(last, samples)
}
