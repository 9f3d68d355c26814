// Asks for one carton to be tested, and says why it's that one.
import ../rules/companions { Companions, Twins }
import ../rules/findings { Findings }
import ../rules/investigation { Investigation }
import ../rules/next_carton { split_by }
import ../rules/sheet { Carton }
import ../rules/suspects { Cause }
import ../wording
import ./carton_label { CartonLabel }
import ./names { CauseName, ConditionName }

pub view Question(
  investigation: Investigation,
  findings: Findings,
  twins: [Twins],
  carton: Carton,
) {
  live is_suggested = findings.next == carton
  live is_repeat = investigation.samples.any(it => it.carton == carton and not it.is_return())

  <div class="question">
    <CartonLabel key={carton.id} carton={carton}/>
    <div class="words">
      <p class="eyebrow">
        if @is_suggested { "Next inspection" } else { "Your choice" }
      </p>
      <h2>"Test a few {if @is_repeat { "more " } else { "" }}pairs from carton {carton.id}"</h2>
      <p class="reason">
        if findings.companions.first_where(it => it.came_apart_in(carton)) is some(pair) {
          <CameApart pair={pair} carton={carton}/>
        } else {
          {reason(findings, carton)}
        }
      </p>
    </div>
  </div>
  <Stakes findings={findings} twins={twins} carton={carton}/>
}

fn reason(findings: Findings, carton: Carton) -> Str {
  leader = findings.leader().suspect.cause
  if findings.next != carton {
    "Any carton's result counts as evidence."
  } else if findings.stage != :confirming or leader is :off_sheet {
    "The remaining suspects disagree about this carton, so either result narrows them down."
  } else if leader.touches(carton) {
    "The leading suspect says that this carton is bad, and some of its rivals say that it isn't."
  } else {
    "The leading suspect says that this carton is fine. It takes clean samples to rule out the others, and so to get cartons off hold."
  }
}

view CameApart(pair: Companions, carton: Carton) {
  live present = if carton.has(pair.first) { pair.first } else { pair.second }
  live absent = if carton.has(pair.first) { pair.second } else { pair.first }

  <ConditionName condition={@present}/> " and " <ConditionName condition={@absent}/>
  " went together in {pair.shared} of their {pair.total} cartons. Here they came apart: this one had "
  <ConditionName condition={carton.condition(@absent.factor)}/> " instead."
}

// Shows which suspects each result would favor, and how the suspicion is divided between them.
view Stakes(findings: Findings, twins: [Twins], carton: Carton) {
  live split = split_by(carton, findings.remaining)
  live affected = F64(@split.affected) / F64(@split.affected + @split.sound)

  <div class="stakes">
    <Side
      title="If any peel, that favors"
      cause={findings.favored(carton, true)}
      twins={twins}
      class="peels"
    />
    <Side
      title="If none do, that favors"
      cause={findings.favored(carton, false)}
      twins={twins}
      class="clean"
    />
    <div class="balance"><span style.width="{@affected * 100.0}%"></span></div>
    <small class="odds">"Chance that this carton is affected: {wording.percent(@affected)}"</small>
  </div>
}

view Side(title: Str, cause: Cause?, twins: [Twins], ...p) {
  <p ...>
    <small>{title}</small>
    if cause is some(favored) {
      <CauseName cause={favored} twins={twins}/>
    } else {
      <span>"No remaining suspect"</span>
    }
  </p>
}
