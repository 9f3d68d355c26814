// What the samples and the sheet can't show about the leading suspect.
import ../rules/companions { Twins }
import ../rules/date_warnings { warnings_for }
import ../rules/findings { Findings }
import ../rules/investigation { Investigation }
import ../rules/suspects { Cause }
import ../wording
import ./names { CauseName }

pub view Caveats(investigation: Investigation, findings: Findings, twins: [Twins]) {
  live leader = findings.leader().suspect
  live lookalikes = wording.lookalike_names(@leader, twins)

  if @leader.cause is :off_sheet {
    <OffSheet rival={findings.as_good_a_fit()} twins={twins}/>
  }
  if @leader.includes(:everywhere) { <InEveryCarton/> }
  for warning in warnings_for(@leader, investigation.cartons) key warning {
    <p class="caveat">{wording.date_warning(warning)}</p>
  }
  for sentence in wording.inseparable_sentences(@leader.cause, twins) {
    <TrialRun inseparable={sentence} can_add_cartons={investigation.planted is none}/>
  }
  if not @lookalikes.is_empty() { <Lookalikes names={@lookalikes}/> }
}

// `rival` is a cause on the sheet that fits the samples at least as well.
view OffSheet(rival: Cause?, twins: [Twins]) {
  <p class="caveat">
    if rival is some(cause) {
      "It leads only because it starts ahead. " <CauseName cause={cause} twins={twins}/>
      " fits the samples at least as well."
    } else {
      "No condition or pair on the sheet fits the samples as well. Look at what it doesn't record, such as the soles' supplier or the humidity."
    }
  </p>
}

view InEveryCarton() {
  <p class="caveat">
    "This sheet can't tell it from anything else that all the cartons shared, such as the soles' supplier."
  </p>
}

view TrialRun(inseparable: Str, can_add_cartons: Bool) {
  <p class="caveat">
    "{inseparable} No carton on this sheet can show which is to blame, so make a trial run that has one without the other."
    if can_add_cartons { " Then add its cartons with “Add cartons” on Sheet." }
  </p>
}

view Lookalikes(names: [Text]) {
  <p class="caveat">
    "It's inseparable from whatever touches the same cartons: {names.join("; ")}."
  </p>
}
