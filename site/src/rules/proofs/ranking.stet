// Why the weights and lists keep the scores' order, and why `is_cleared` is the rule for clearing.
part of ranking

proof fn weights_fall(nearer: Int, further: Int) {
  require 0 <= nearer <= further
  claim weigh(nearer) >= weigh(further)
  claim if nearer < further and nearer < weighed_apart { weigh(nearer) > weigh(further) }
  claim (weigh(nearer) * 64 <= leader_weight) == (nearer >= far_behind)

  prove every points in 0..weighed_apart { weigh(points) > weigh(points + 1) }

  if nearer < further { weights_fall(nearer + 1, further) }
}

// Giving a cause back its doubt is the same as leaving out the clean samples.
proof fn score_from_failures(cause: Cause, samples: [WeighedSample], severity: Severity) {
  spec own = tally(cause, samples, severity)
  claim own.score + own.doubt == tally(cause, samples.filter(it => it.peeled > 0), severity).score

  if samples.size > 0 { score_from_failures(cause, samples[1..], severity) }
}

// Taking out the remaining suspects, or the cleared ones, leaves the rest in order.
pub proof fn filtering_keeps_order(standings: [Standing]) {
  require is_best_first(standings)
  claim is_best_first(standings.filter(it => it.remains))
  claim is_best_first(standings.filter(it => not it.remains))

  if standings.size > 0 { filtering_keeps_order(standings[..standings.size - 1]) }
}
