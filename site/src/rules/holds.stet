// Which cartons have to stay in the plant.
import ./evidence { Sample, Severity, lead_over_every_carton }
import ./ranking { Standing, every_carton_is_suspected, far_behind, one_surprise_is_forgiven, rank }
import ./sheet { Carton }
import ./suspects { Cause, line_up, stands_for }

pub fn has_failed(carton: Carton, samples: [Sample]) -> Bool {
  samples.any(sample => sample.carton == carton and not sample.is_clean())
}

pub fn hold_list(cartons: [Carton], samples: [Sample], standings: [Standing]) -> List<Carton> {
  // It has exactly the cartons that a remaining suspect touches, and those that failed.
  claim result == cartons.filter(carton => {
    (any standing in standings { standing.remains and standing.suspect.cause.touches(carton) })
      or any sample in samples { sample.carton == carton and sample.peeled > 0 }
  })

  remaining = standings.filter(standing => standing.remains)
  cartons.filter(carton => {
    has_failed(carton, samples) or remaining.any(standing => standing.suspect.cause.touches(carton))
  })
}

// The harm would be to ship bad shoes. If a condition, a pair or a fault in every carton is to
// blame, and no more than one sample has been misleading, then every carton that it touches is
// held.
pub proof fn no_affected_carton_ships(
  cartons: [Carton],
  culprit: Cause,
  carton: Carton,
  samples: [Sample],
  severity: Severity,
) {
  require culprit is not :unrecorded and cartons.has(carton) and culprit.touches(carton)
  require every sample in samples { cartons.has(sample.carton) }
  require samples.count(sample => culprit.touches(sample.carton) != (sample.peeled > 0)) <= 1
  claim if hold_list(cartons, samples, rank(line_up(cartons), samples, severity)) returns held {
    held.has(carton)
  }

  if line_up(cartons) returns suspects {
    suspect = suspects.first_where(it => stands_for(it.cause, culprit, cartons)) else return
    prove every sample in samples {
      suspect.cause.touches(sample.carton) == culprit.touches(sample.carton)
    }

    one_surprise_is_forgiven(suspect.cause, suspects, samples, severity)
  }
}

// Nor is a carton shipped on failures alone, which can't show where a fault stops. That takes two
// clean samples from cartons that the leader doesn't touch.
pub proof fn release_takes_two_clean_samples(
  cartons: [Carton],
  carton: Carton,
  samples: [Sample],
  severity: Severity,
) {
  require cartons.has(carton)
  require every sample in samples { cartons.has(sample.carton) }
  claim if rank(line_up(cartons), samples, severity) returns standings {
    leader = standings[0].suspect.cause
    hold_list(cartons, samples, standings).has(carton)
      or samples.count(sample => sample.peeled == 0 and not leader.touches(sample.carton)) >= 2
  }

  if rank(line_up(cartons), samples, severity) returns standings {
    leader = standings[0].suspect.cause
    if leader is :unrecorded { return }
    every_carton_is_suspected(cartons, samples, severity)
    lead_over_every_carton(leader, samples, severity)

    // A fault in every carton has to be cleared first, and one sample can't put it that far behind.
    prove every standing in standings {
      standing.remains
        or standing.tally.missed_failures > 0
        or standing.tally.score + far_behind <= standings[0].tally.score
    }
  }
}
