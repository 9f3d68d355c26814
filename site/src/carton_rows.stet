// Cartons as rows of text, for the tables and for the hold list's file.
import csv
import fields
import ./carton_states { CartonState }
import ./rules/companions { Twins }
import ./rules/findings { Findings }
import ./wording

pub data CartonRow {
  id: Text,
  glue: Text,
  press: Text,
  mold: Text,
  shift: Text,
  result: Text,
  status: Text,
  reason: Text,
}

pub CartonRow is fields.Fields

pub fn carton_rows(states: [CartonState], findings: Findings, twins: [Twins]) -> List<CartonRow> {
  states.map(state => CartonRow {
    id: state.carton.id,
    glue: state.carton.glue,
    press: state.carton.press,
    mold: state.carton.mold,
    shift: state.carton.shift,
    result: state.result(),
    status: state.status(),
    reason: reason_to_hold(state, findings, twins),
  })
}

// Names the likeliest suspect that touches the carton, or is empty if there's no reason to hold it.
fn reason_to_hold(state: CartonState, findings: Findings, twins: [Twins]) -> Text {
  if state.outcome() == :failed { return "Failed its test" }
  standing =
    findings.remaining.first_where(it => it.suspect.cause.touches(state.carton)) else return ""
  chance = wording.percent(findings.chance(standing.weight))
  "{wording.cause_name(standing.suspect.cause, twins)} ({chance})"
}

pub fn to_csv(rows: [CartonRow]) -> Text {
  var writer = csv.Writer.for_people(',')
  writer.write_row(["carton", "glue", "press", "mold", "shift", "result", "reason"])
  for row in rows {
    writer.write_row([row.id, row.glue, row.press, row.mold, row.shift, row.result, row.reason])
  }

  // Excel needs this mark to read the file as UTF-8.
  "\u{feff}{writer.take_text()}"
}
