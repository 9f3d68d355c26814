// The remaining suspects, with the best supported first.
import ../rules/companions { Twins }
import ../rules/findings { Findings }
import ../rules/ranking { Standing }
import ../wording
import ./names { CauseName }

pub view SuspectList(findings: Findings, twins: [Twins], at_first: Size) {
  var extra: Size = 0
  live shown = min(at_first + @extra, findings.remaining.size)
  live inseparables = Set.of(findings.remaining[..@shown].flat_map(standing => {
    wording.inseparable_sentences(standing.suspect.cause, twins)
  }))

  live others = findings.remaining[@shown..].sum(standing => Int(standing.weight))

  for sentence in @inseparables key sentence { <p class="inseparable">{sentence}</p> }
  <ol class="suspects">
    for standing in findings.remaining[..@shown] key standing.suspect.cause {
      <Suspect standing={standing} chance={findings.chance(standing.weight)} twins={twins}/>
    }
  </ol>
  if @shown < findings.remaining.size {
    <p class="others">
      <span>
        "{findings.remaining.size - @shown} more, with {wording.percent(findings.chance(@others))} in all"
      </span>
      <button class="link screen-only" on.click={@extra += 20}>"Show more"</button>
    </p>
  }
  if @shown < at_first and not findings.cleared.is_empty() {
    <h3>"The likeliest that were cleared"</h3>
    <ul class="cleared">
      for standing in findings.cleared[..min(at_first - @shown, findings.cleared.size)]
          key standing.suspect.cause {
        <li>
          <span><CauseName cause={standing.suspect.cause} twins={twins}/></span>
          <small>{wording.objections(standing.tally)}</small>
        </li>
      }
    </ul>
  }
}

view Suspect(standing: Standing, chance: F64, twins: [Twins]) {
  live lookalikes = wording.lookalike_names(standing.suspect, twins)

  <li>
    <span><CauseName cause={standing.suspect.cause} twins={twins}/></span>
    <strong class="chance">{wording.percent(chance)}</strong>
    <span class="meter"><span style.width="{chance * 100.0}%"></span></span>
    <small class="record">{wording.objections(standing.tally)}</small>
    if not @lookalikes.is_empty() {
      <small class="lookalikes">"Inseparable from: {@lookalikes.join("; ")}."</small>
    }
  </li>
}
