// Each carton with all that the page knows of it, for the chart and the tables.
import ./rules/evidence { PairTotals, Sample, pair_totals }
import ./rules/findings { Findings }
import ./rules/investigation { Investigation }
import ./rules/sheet { Carton }
import ./wording

pub type Outcome =
  | untested
  | clean
  | trace     // It has failed, but only by traces.
  | returned  // It has failed, but only by returns.
  | failed

pub data CartonState { carton: Carton, outcome: Outcome, pairs: PairTotals, is_held: Bool }

pub fn carton_states(investigation: Investigation, findings: Findings) -> List<CartonState> {
  claim result.map(state => state.carton) == investigation.cartons
  claim every state in result { state.is_held == findings.held.has(state.carton) }
  claim every state in result {
    state.has_failed()
      == any sample in investigation.samples { sample.carton == state.carton and sample.peeled > 0 }
  }

  // One sample in which more than 1 pair in 20 peeled gets it the full mark, whatever its others.
  claim every state in result {
    (state.outcome == :failed) == any it in investigation.samples {
      it.carton == state.carton and it.tested is some(tested) and it.peeled * 20 > tested
    }
  }

  held = Set.of(findings.held)
  investigation.cartons.map(carton => {
    samples = investigation.samples.filter(sample => sample.carton == carton)
    CartonState {
      carton,
      outcome: outcome_of(samples),
      pairs: pair_totals(samples),
      is_held: held.has(carton),
    }
  })
}

fn outcome_of(samples: [Sample]) -> Outcome {
  if samples.any(it => not (it.is_clean() or it.is_trace() or it.is_return())) { return :failed }
  if samples.any(it => it.is_trace()) { return :trace }
  if samples.any(it => it.is_return()) { return :returned }
  if samples.is_empty() { :untested } else { :clean }
}

pub fn CartonState.has_failed(self) -> Bool { @outcome is :trace | :returned | :failed }

pub fn CartonState.result(self) -> Text {
  tests = wording.result(@pairs.peeled, @pairs.tested)
  returns = wording.returned(@pairs.returned)
  match (@pairs.tested, @pairs.returned) {
    (0, 0) => "not tested"
    (_, 0) => tests
    (0, _) => returns
    else => "{tests}, {returns}"
  }
}

pub fn CartonState.status(self) -> Str {
  if @is_held { "held" } else { "released" }
}
