// Conditions and causes, drawn in the color of their factor.
import ../rules/companions { Twins }
import ../rules/sheet { Condition }
import ../rules/suspects { Cause }
import ../wording

pub view ConditionName(condition: Condition) {
  <span class="name" data-factor={condition.factor}>{wording.condition_name(condition)}</span>
}

pub view CauseName(cause: Cause, twins: [Twins]) {
  <span class="cause">
    if cause.conditions().is_empty() {
      <span class="name">{wording.cause_name(cause, twins)}</span>
    }
    for half, condition in cause.conditions() key half {
      if half > 0 { " {wording.link(cause)} " }
      for at, twin in wording.with_twins(condition, twins) key at {
        if at > 0 { " / " }
        <ConditionName condition={twin}/>
      }
      if cause is :spell(spell) {
        " " <span class="name">{wording.span(spell.from, spell.to)}</span>
      }
    }
  </span>
}
