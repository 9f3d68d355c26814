// Each carton with all that the page knows of it, for the chart and the tables.
import ./rules/evidence { Sample }
import ./rules/findings { Findings }
import ./rules/investigation { Investigation }
import ./rules/sheet { Carton }
import ./wording

pub type Outcome =
  | untested
  | clean
  | trace  // It has failed, but only by traces.
  | failed

pub data CartonState { carton: Carton, outcome: Outcome, tested: Int, peeled: Int, is_held: Bool }

pub fn carton_states(investigation: Investigation, findings: Findings) -> List<CartonState> {
  claim result.map(state => state.carton) == investigation.cartons
  claim every state in result { state.is_held == findings.held.has(state.carton) }
  claim every state in result {
    state.has_failed()
      == any sample in investigation.samples { sample.carton == state.carton and sample.peeled > 0 }
  }

  // One sample in which more than 1 pair in 20 peeled gets it the full mark, whatever its others.
  claim every state in result {
    (state.outcome == :failed) == any it in investigation.samples {
      it.carton == state.carton and it.peeled * 20 > it.tested
    }
  }

  held = Set.of(findings.held)
  investigation.cartons.map(carton => {
    samples = investigation.samples.filter(sample => sample.carton == carton)
    CartonState {
      carton,
      outcome: outcome_of(samples),
      tested: samples.sum(sample => Int(sample.tested)),
      peeled: samples.sum(sample => sample.peeled),
      is_held: held.has(carton),
    }
  })
}

fn outcome_of(samples: [Sample]) -> Outcome {
  if samples.any(it => not it.is_clean() and not it.is_trace()) { return :failed }
  if samples.any(it => it.is_trace()) { return :trace }
  if samples.is_empty() { :untested } else { :clean }
}

pub fn CartonState.has_failed(self) -> Bool { @outcome is :trace | :failed }

pub fn CartonState.result(self) -> Text {
  if @tested == 0 { "not tested" } else { wording.result(@peeled, @tested) }
}

pub fn CartonState.status(self) -> Str {
  if @is_held { "held" } else { "released" }
}
