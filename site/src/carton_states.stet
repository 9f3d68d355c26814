// Each carton with all that the page knows of it, for the chart and the tables.
import ./rules/findings { Findings }
import ./rules/investigation { Investigation }
import ./rules/sheet { Carton }
import ./wording

pub type Outcome = untested | clean | failed

pub data CartonState { carton: Carton, tested: Int, peeled: Int, is_held: Bool }

pub fn carton_states(investigation: Investigation, findings: Findings) -> List<CartonState> {
  claim result.map(state => state.carton) == investigation.cartons
  claim every state in result { state.is_held == findings.held.has(state.carton) }
  claim every state in result {
    (state.outcome() == :failed)
      == any sample in investigation.samples { sample.carton == state.carton and sample.peeled > 0 }
  }

  held = Set.of(findings.held)
  investigation.cartons.map(carton => {
    samples = investigation.samples.filter(sample => sample.carton == carton)
    CartonState {
      carton,
      tested: samples.sum(sample => Int(sample.tested)),
      peeled: samples.sum(sample => sample.peeled),
      is_held: held.has(carton),
    }
  })
}

pub fn CartonState.outcome(self) -> Outcome {
  if @peeled > 0 { :failed } else if @tested > 0 { :clean } else { :untested }
}

pub fn CartonState.result(self) -> Text {
  if @tested == 0 { "not tested" } else { wording.result(@peeled, @tested) }
}

pub fn CartonState.status(self) -> Str {
  if @is_held { "held" } else { "released" }
}
