// The best supported explanation, and how far it can be trusted.
import ../rules/companions { Twins }
import ../rules/date_warnings { warnings_for }
import ../rules/evidence { PairTotals, pair_totals }
import ../rules/findings { Findings, Stage }
import ../rules/investigation { Investigation }
import ../rules/ranking { all_hold_everything }
import ../rules/suspects { Cause }
import ../wording
import ./names { CauseName }

pub view Verdict(investigation: Investigation, findings: Findings, twins: [Twins]) {
  live leader = findings.leader()
  live cause = @leader.suspect.cause
  live lookalikes = wording.lookalike_names(@leader.suspect, twins)

  <div class="verdict">
    <div class="words">
      <p class="eyebrow">{heading(findings.stage)}</p>
      <h2>
        if findings.stage is not :nothing_to_explain(_) {
          <CauseName cause={@cause} twins={twins}/>
        } else {
          "No explanation is supported"
        }
      </h2>
      <p class="summary">{summary(findings)}</p>
      if findings.remaining is [first, second] and all_hold_everything(findings.remaining) {
        <p class="all-held">
          "Both " <CauseName cause={first.suspect.cause} twins={twins}/>
          " and " <CauseName cause={second.suspect.cause} twins={twins}/>
          " hold every carton, so there's nothing more to ask."
        </p>
      }
    </div>
    <p class="stamp">
      <span>"Hold"</span> " "
      <b>{findings.held.size}</b> " "
      <span>"of {investigation.cartons.size}"</span>
    </p>
  </div>
  if findings.stage is not :nothing_to_explain(_) {
    if @cause is :unrecorded {
      <p class="caveat">
        if findings.as_good_a_fit() is some(rival) {
          "It leads only because it starts ahead. " <CauseName cause={rival} twins={twins}/>
          " fits the samples at least as well."
        } else {
          "No condition or pair on the sheet fits the samples as well. Look at what it doesn't record, such as the soles' supplier or the humidity."
        }
      </p>
    } else {
      <Contrast investigation={investigation} cause={@cause} has_returns={findings.has_returns}/>
    }
    if @leader.suspect.includes(:everywhere) {
      <p class="caveat">
        "This sheet can't tell it from anything else that all the cartons shared, such as the soles' supplier."
      </p>
    }
    for warning in warnings_for(@leader.suspect, investigation.cartons) key warning {
      <p class="caveat">{wording.date_warning(warning)}</p>
    }
    for sentence in wording.inseparable_sentences(@cause, twins) {
      <p class="caveat">
        "{sentence} No carton on this sheet can show which is to blame, so make a trial run that has one without the other."
        if investigation.planted is none { " Then add its cartons with “Add cartons” on Sheet." }
      </p>
    }
    if not @lookalikes.is_empty() {
      <p class="caveat">
        "It's inseparable from whatever touches the same cartons: {@lookalikes.join("; ")}."
      </p>
    }
  }
  if findings.next is none and investigation.planted is some(planted) {
    <Reveal investigation={investigation} findings={findings} planted={planted}/>
  }
}

table heading(stage: Stage) -> Str {
  :nothing_to_explain(:nothing_peeled) => "Nothing has peeled"
  :nothing_to_explain(:only_traces)    => "Too few have peeled"
  :nothing_to_explain(:only_returns)   => "Returns aren't enough"
  :searching                           => "Too early to say"
  :confirming                          => "Best supported so far"
  :settled                             => "The best supported explanation"
  :all_held                            => "The best supported explanation"
  :stuck                               => "As far as these cartons can go"
}

fn summary(findings: Findings) -> Text {
  leader = findings.leader()
  chance = "Its chance is {wording.percent(findings.chance(leader.weight))}"
  ties = findings.remaining.count(it => it.tally.score == leader.tally.score) - 1
  tie = if ties > 0 { ", level with {ties.with_noun("other", "others")}" } else { "" }
  rivals = (findings.remaining.size - 1).with_noun("other suspect remains", "other suspects remain")
  match findings.stage {
    :nothing_to_explain(:nothing_peeled) => "No sample has failed, so there's nothing to explain yet. The page assumes that soles are peeling somewhere, and so still holds what its suspects touch."
    :nothing_to_explain(:only_traces) => "No sample has had more than 1 pair in 20 peel, and so few count neither way. The page assumes that soles are peeling somewhere, and so still holds what its suspects touch, and each carton that failed."
    :nothing_to_explain(:only_returns) => "{wording.returns_advice} The page assumes that soles are peeling somewhere, and so still holds what its suspects touch, and each carton that failed."
    :searching | :confirming => "{chance}{tie}. {rivals}, so keep testing."
    :settled => "{chance}, and no other suspect remains."
    :all_held => "{chance}{tie}. {rivals}."
    :stuck => "{chance}{tie}. {rivals}, and no carton is left that could separate them."
  }
}

// Compares the samples from the cartons that the cause touches with those from the rest.
view Contrast(investigation: Investigation, cause: Cause, has_returns: Bool) {
  live touched = investigation.cartons.count(carton => cause.touches(carton))

  <dl class="contrast">
    <Group
      title="In the {wording.cartons(@touched)} that it touches"
      pairs={pair_totals(investigation.samples.filter(it => cause.touches(it.carton)))}
      shows_returns={has_returns}
    />
    if @touched < investigation.cartons.size {
      <Group
        title="In the other {wording.cartons(investigation.cartons.size - @touched)}"
        pairs={pair_totals(investigation.samples.filter(it => not cause.touches(it.carton)))}
        shows_returns={has_returns}
      />
    }
  </dl>
}

const most_dots = 120

view Group(title: Str, pairs: PairTotals, shows_returns: Bool) {
  <div>
    <dt>{title}</dt>
    <dd class="figure">
      if pairs.tested == 0 {
        "nothing was tested"
      } else {
        {wording.result(pairs.peeled, pairs.tested)}
      }
    </dd>
    if pairs.tested <= most_dots {
      <dd class="dots" aria-hidden="true">
        for pair in 0..pairs.tested { <i class.peeled={pair < pairs.peeled}></i> }
      </dd>
    }
    if shows_returns {
      <dd class="returned">{wording.returned(pairs.returned)}</dd>
    }
  </div>
}

view Reveal(investigation: Investigation, findings: Findings, planted: Cause) {
  live affected = investigation.cartons.filter(carton => planted.touches(carton))
  live caught = @affected.count(carton => findings.held.has(carton))

  <p class="reveal">
    "The cause planted in this practice case was " <CauseName cause={planted} twins={[]}/>
    ". Your hold list has {@caught} of its {wording.cartons(@affected.size)}."
  </p>
}
