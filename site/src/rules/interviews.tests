// Samples and whole interviews, for the tests of the rules.
import random
import ./evidence { PairCount, Sample, Severity }
import ./findings { Findings, Survey, assess }
import ./investigation { Investigation }
import ./sheet { Carton }

pub fn investigation_of(
  cartons: [Carton],
  samples: [Sample],
  severity: Severity = :frequent,
) -> Investigation {
  var investigation = Investigation(1, "Test", cartons, samples)
  investigation.severity = severity
  investigation
}

pub fn findings_of(investigation: Investigation) -> Findings {
  assess(investigation, Survey(investigation.cartons))
}

// Records the bench's sample from each carton that's asked for, until the interview ends. The
// survey is slow, so many interviews can share one.
pub fn play(
  edit investigation: Investigation,
  survey: Survey,
  bench: fn(Carton) -> Sample,
) -> Findings {
  loop {
    findings = assess(investigation, survey)
    carton = findings.next else return findings
    investigation.record(bench(carton))
  }
}

// From a bench that's never wrong. Only a bad carton has any pairs that peel.
pub fn steady_sample(carton: Carton, is_bad: Bool, peeled: Int, of: PairCount = 5) -> Sample {
  Sample { carton, tested: of, peeled: if is_bad { peeled } else { 0 } }
}

// Each pair peels by chance, at `rate` in a bad carton and 1.5% in any other.
pub fn noisy_sample(
  carton: Carton,
  is_bad: Bool,
  tested: PairCount,
  rate: F64,
  edit rng: random.Rng,
) -> Sample {
  chance = if is_bad { rate } else { 0.015 }
  Sample { carton, tested, peeled: List.filled_by(tested, _ => rng.chance(chance)).count(it => it) }
}

// Each of the first `most` results picks a carton, and says whether `peeled` of its five pairs did.
pub fn drawn_samples(
  cartons: [Carton],
  results: [(u8, Bool)],
  most: Size = 12,
  peeled: Int = 3,
) -> List<Sample> {
  results[..min(results.size, most)].map(((at, has_peeled)) => {
    steady_sample(cartons[Int(at) % cartons.size], has_peeled, peeled)
  })
}
