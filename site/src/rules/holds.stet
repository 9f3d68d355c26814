// Which cartons have to stay in the plant.
import ./evidence { Sample }
import ./ranking { Standing }
import ./sheet { Carton }

pub fn has_failed(carton: Carton, samples: [Sample]) -> Bool {
  samples.any(sample => sample.carton == carton and not sample.is_clean())
}

pub fn hold_list(cartons: [Carton], samples: [Sample], standings: [Standing]) -> List<Carton> {
  // It has exactly the cartons that a remaining suspect touches, and those that failed.
  claim result == cartons.filter(carton => {
    (any standing in standings { standing.remains and standing.suspect.cause.touches(carton) })
      or any sample in samples { sample.carton == carton and sample.peeled > 0 }
  })

  remaining = standings.filter(standing => standing.remains)
  cartons.filter(carton => {
    has_failed(carton, samples) or remaining.any(standing => standing.suspect.cause.touches(carton))
  })
}
