// The best supported explanation, and how far it can be trusted.
import ../rules/companions { Twins }
import ../rules/findings { Findings, Lack, Stage }
import ../rules/investigation { Investigation }
import ../rules/ranking { all_hold_everything }
import ../rules/suspects { Cause }
import ../wording
import ./caveats { Caveats }
import ./contrast { Contrast }
import ./names { CauseName }

pub view Verdict(investigation: Investigation, findings: Findings, twins: [Twins]) {
  live cause = findings.leader().suspect.cause

  <div class="verdict">
    <Headline findings={findings} twins={twins}/>
    <Stamp held={findings.held.size} total={investigation.cartons.size}/>
  </div>
  if findings.stage is not :nothing_to_explain(_) {
    // Something off the sheet could be in any carton, so there are no two sides to total.
    if @cause is not :off_sheet {
      <Contrast investigation={investigation} cause={@cause} has_returns={findings.has_returns}/>
    }
    <Caveats investigation={investigation} findings={findings} twins={twins}/>
  }
  if findings.next is none and investigation.planted is some(planted) {
    <Reveal investigation={investigation} findings={findings} planted={planted}/>
  }
}

view Headline(findings: Findings, twins: [Twins]) {
  <div class="words">
    <p class="eyebrow">{heading(findings.stage)}</p>
    <h2>
      if findings.stage is :nothing_to_explain(_) {
        "No explanation is supported"
      } else {
        <CauseName cause={findings.leader().suspect.cause} twins={twins}/>
      }
    </h2>
    <p class="summary">{summary(findings)}</p>
    if findings.remaining is [first, second] and all_hold_everything(findings.remaining) {
      <p class="all-held">
        "Both " <CauseName cause={first.suspect.cause} twins={twins}/>
        " and " <CauseName cause={second.suspect.cause} twins={twins}/>
        " hold every carton, so there's nothing more to ask."
      </p>
    }
  </div>
}

table heading(stage: Stage) -> Str {
  :nothing_to_explain(:nothing_peeled) => "Nothing has peeled"
  :nothing_to_explain(:only_traces)    => "Too few have peeled"
  :nothing_to_explain(:only_returns)   => "Returns aren't enough"
  :searching                           => "Too early to say"
  :confirming                          => "Best supported so far"
  :settled                             => "The best supported explanation"
  :all_held                            => "The best supported explanation"
  :stuck                               => "As far as these cartons can go"
}

fn summary(findings: Findings) -> Text {
  leader = findings.leader()
  chance = "Its chance is {wording.percent(findings.chance(leader.weight))}"
  ties = findings.remaining.count(it => it.tally.score == leader.tally.score) - 1
  tie = if ties > 0 { ", level with {ties.with_noun("other", "others")}" } else { "" }
  rivals = (findings.remaining.size - 1).with_noun("other suspect remains", "other suspects remain")
  match findings.stage {
    :nothing_to_explain(lack) => "{what_is_lacking(lack)} {why_cartons_are_held(lack)}"
    :searching | :confirming => "{chance}{tie}. {rivals}, so keep testing."
    :settled => "{chance}, and no other suspect remains."
    :all_held => "{chance}{tie}. {rivals}."
    :stuck => "{chance}{tie}. {rivals}, and no carton is left that could separate them."
  }
}

table what_is_lacking(lack: Lack) -> Str {
  :nothing_peeled => "No sample has failed, so there's nothing to explain yet."
  :only_traces    => "No sample has had more than 1 pair in 20 peel, and so few count neither way."
  :only_returns   => wording.returns_advice
}

fn why_cartons_are_held(lack: Lack) -> Text {
  failed = if lack == :nothing_peeled { "" } else { ", and each carton that failed" }
  "The page assumes that soles are peeling somewhere, and so still holds what its suspects touch{failed}."
}

view Stamp(held: Size, total: Size) {
  <p class="stamp"><span>"Hold"</span> " " <b>{held}</b> " " <span>"of {total}"</span></p>
}

// A practice case ends by saying what its cause really was.
view Reveal(investigation: Investigation, findings: Findings, planted: Cause) {
  live affected = investigation.cartons.filter(carton => planted.touches(carton))
  live caught = @affected.count(carton => findings.held.has(carton))

  <p class="reveal">
    "The cause planted in this practice case was " <CauseName cause={planted} twins={[]}/>
    ". Your hold list has {@caught} of its {wording.cartons(@affected.size)}."
  </p>
}
