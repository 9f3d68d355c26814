// Conditions and causes, drawn in the color of their factor.
import time { Date }
import ../rules/companions { Twins }
import ../rules/sheet { Condition }
import ../rules/suspects { Cause }
import ../rules/twin_groups { with_twins }
import ../wording

pub view ConditionName(condition: Condition) {
  <span class="name" data-factor={condition.factor}>{wording.condition_name(condition)}</span>
}

pub view CauseName(cause: Cause, twins: [Twins]) {
  <span class="cause">
    if cause.conditions().is_empty() {
      <span class="name">{wording.name_without_dates(cause, twins)}</span>
    }
    for half, condition in cause.conditions() key half {
      if half > 0 { " {wording.link(cause)} " }
      for at, twin in with_twins(condition, twins) key at {
        if at > 0 { " / " }
        <ConditionName condition={twin}/>
      }
    }
    if cause is :spell(spell) { <Span from={spell.from} to={spell.to}/> }
  </span>
}

// Says " from … to …" or " on …", and keeps each date from breaking at a hyphen.
pub view Span(from: Date, to: Date) {
  for at, word in wording.span(from, to).split(' ').list() key at {
    " " <span class="word">{word}</span>
  }
}
