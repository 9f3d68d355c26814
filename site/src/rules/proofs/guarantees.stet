// The smaller facts that the guarantees rest on.
part of guarantees

proof fn one_surprise_is_forgiven(
  cause: Cause,
  leading_score: Int,
  samples: [Sample],
  severity: Severity,
) {
  require times_misled(cause, samples) <= 1
  claim not is_ruled_out(cause, leading_score, samples, severity)
}

proof fn first_clean_sample_is_forgiven(
  cause: Cause,
  lead_before: Int,
  lead_after: Int,
  earlier: [Sample],
  clean: Sample,
  later: [Sample],
  severity: Severity,
) {
  require later == earlier + [clean] and clean.peeled == 0 and lead_after <= lead_before
  require not cause.touches(clean.carton)
    or not earlier.any(it => it.peeled == 0 and cause.touches(it.carton))
  require not is_ruled_out(cause, lead_before, earlier, severity)
  claim not is_ruled_out(cause, lead_after, later, severity)

  sample_moves_score(cause, earlier, clean, later, severity)
  prove later.filter(it => it.peeled > 0) == earlier.filter(it => it.peeled > 0)
}

// Dividing by the total rounds, but never enough to swap two weights or make them level.
proof fn shares_keep_order(findings: Findings, one: Weight, other: Weight) {
  require one <= findings.total_weight and other <= findings.total_weight
  claim 0.0 < findings.chance(one) <= 1.0
  claim if one >= other { findings.chance(one) >= findings.chance(other) }
  claim if one > other { findings.chance(one) > findings.chance(other) }
}
