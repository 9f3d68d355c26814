// Cartons as rows of text, for the tables and for the hold list's file.
import csv
import fields
import time { Date }
import ./carton_states { CartonState, carton_states }
import ./rules/companions { Twins }
import ./rules/findings { Findings, Survey, is_assessed }
import ./rules/investigation { Investigation }
import ./rules/sheet { Carton }
import ./wording

pub data CartonRow {
  id: Text,
  glue: Text,
  press: Text,
  mold: Text,
  shift: Text,
  date: Date?,
  result: Text,
  status: Text,
  reason: Text,
}

pub CartonRow is fields.Fields

spec fn CartonRow.describes(self, carton: Carton) -> Bool {
  carton == Carton { id: @id, glue: @glue, press: @press, mold: @mold, shift: @shift, date: @date }
}

pub fn are_dated(rows: [CartonRow]) -> Bool { rows.any(row => row.date is not none) }

// The rows of the hold list, as it's shown, copied, printed and downloaded.
pub fn hold_rows(states: [CartonState], findings: Findings, twins: [Twins]) -> List<CartonRow> {
  spec held = states.filter(state => state.is_held)
  claim result.size == held.size
  claim every at, row in result { row.describes(held[at].carton) }

  carton_rows(states.filter(state => state.is_held), findings, twins)
}

// The rows are the hold list of `assess`, carton for carton.
pub proof fn rows_are_the_hold_list(
  findings: Findings,
  investigation: Investigation,
  survey: Survey,
) {
  require is_assessed(findings, investigation, survey)
  claim if carton_states(investigation, findings) returns states {
    if hold_rows(states, findings, survey.twins) returns rows {
      rows.size == findings.held.size and every at, row in rows { row.describes(findings.held[at]) }
    }
  }

  if carton_states(investigation, findings) returns states {
    prove findings.held == investigation.cartons.filter(carton => findings.held.has(carton))
    prove states.filter(state => state.is_held).map(state => state.carton) == findings.held
  }
}

pub fn carton_rows(states: [CartonState], findings: Findings, twins: [Twins]) -> List<CartonRow> {
  claim result.size == states.size
  claim every at, row in result {
    row.describes(states[at].carton) and (row.status == "held") == states[at].is_held
  }

  states.map(state => CartonRow {
    id: state.carton.id,
    glue: state.carton.glue,
    press: state.carton.press,
    mold: state.carton.mold,
    shift: state.carton.shift,
    date: state.carton.date,
    result: state.result(),
    status: state.status(),
    reason: reason_to_hold(state, findings, twins),
  })
}

// Names the likeliest suspect that touches the carton, or is empty if there's no reason to hold it.
fn reason_to_hold(state: CartonState, findings: Findings, twins: [Twins]) -> Text {
  if state.outcome == :returned { return "Pairs were returned" }
  if state.has_failed() { return "Failed its test" }
  standing =
    findings.remaining.first_where(it => it.suspect.cause.touches(state.carton)) else return ""
  chance = wording.percent(findings.chance(standing.weight))
  "{wording.cause_name(standing.suspect.cause, twins)} ({chance})"
}

pub fn to_csv(rows: [CartonRow]) -> Text {
  // The sheet's five columns are words, or a spreadsheet would round a long id and make 7 of 007.
  var writer = csv.Writer.for_people(',', List.filled(5, csv.ColumnFormat.words))
  date_heading: List<Text> = if are_dated(rows) { ["date"] } else { [] }
  writer.write_row(
    ["carton", "glue", "press", "mold", "shift"] + date_heading + ["result", "reason"]
  )
  for row in rows {
    date: List<Text> = if row.date is some(day) { ["{day}"] } else { [] }
    writer.write_row(
      [row.id, row.glue, row.press, row.mold, row.shift] + date + [row.result, row.reason]
    )
  }

  // Excel needs this mark to read the file as UTF-8.
  "\u{feff}{writer.take_text()}"
}
