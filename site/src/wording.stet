// Names, numbers and sentences, as the page says them.
import time { Date }
import unicode
import ./rules/companions { Twins }
import ./rules/date_warnings { DateWarning }
import ./rules/evidence { Sample, Tally }
import ./rules/sheet { Condition }
import ./rules/spells { Spell }
import ./rules/suspects { Cause, Suspect }
import ./rules/twin_groups { with_twins }

// Gives "Press 2" whether the sheet says "2" or "Press 2", and "Night shift" but "Shift B".
pub fn condition_name(condition: Condition) -> Text {
  claim result.contains(condition.value)

  value = condition.value
  if unicode.lower(value).contains(condition.factor.name) { return value }
  is_word = value.char_count() > 2 and not value.bytes.any(byte => byte.is_digit())
  if condition.factor == :shift and is_word {
    "{value} shift"
  } else {
    "{condition.factor.label} {value}"
  }
}

// Whether the text names each of these conditions.
spec fn names_all(text: Str, conditions: [Condition]) -> Bool {
  every condition in conditions { text.contains(condition_name(condition)) }
}

// The words between the two halves of a pair.
pub fn link(cause: Cause) -> Str {
  if cause is :together(_, _) { "with" } else { "and, separately," }
}

pub fn cause_name(cause: Cause, twins: [Twins]) -> Text {
  claim every half in cause.conditions() { names_all(result, with_twins(half, twins)) }

  name = name_without_dates(cause, twins)
  if cause is :spell(spell) { "{name} {span(spell.from, spell.to)}" } else { name }
}

pub fn name_without_dates(cause: Cause, twins: [Twins]) -> Text {
  claim every half in cause.conditions() { names_all(result, with_twins(half, twins)) }

  if cause is :off_sheet { return "Something not on the sheet" }
  if cause is :everywhere { return "Something in every carton" }
  if cause is :spell(spell) and spell.condition is none { return "Every carton" }
  cause.conditions()
    .map(condition => with_twins(condition, twins).map(condition_name).join(" / "))
    .join(" {link(cause)} ")
}

pub fn span(from: Date, to: Date) -> Text {
  if from == to { "on {from}" } else { "from {from} to {to}" }
}

// The other causes that touch a suspect's very cartons, apart from those that its name covers.
pub fn lookalike_names(suspect: Suspect, twins: [Twins]) -> List<Text> {
  claim every name in result {
    any cause in suspect.lookalikes { name == cause_name(cause, twins) }
  }

  claim every cause in suspect.lookalikes {
    result.has(cause_name(cause, twins))
      or cause is :everywhere
      or any it in twins { cause.conditions().has(it.second) }
  }

  suspect.lookalikes
    .filter(
      cause => cause is not :everywhere and not twins.any(it => cause.conditions().has(it.second))
    )
    .map(cause => cause_name(cause, twins))
}

// Nothing is ever certain, so this never rounds to 0% or 100%.
pub fn percent(chance: F64) -> Text {
  whole = (chance * 100.0).round().to_int_clamped(0, 100)
  match whole {
    0 => "<1%"
    100 => ">99%"
    else => "{whole}%"
  }
}

pub fn cartons(count: Int) -> Text { count.with_noun("carton", "cartons") }
pub fn pairs(count: Int) -> Text { count.with_noun("pair", "pairs") }

// What the samples have said against a suspect.
pub fn objections(tally: Tally) -> Text {
  clean = tally.clean_samples.with_noun("clean sample", "clean samples")
  missed = tally.missed_failures.with_noun("failure", "failures")
  match (tally.clean_samples, tally.missed_failures) {
    (0, 0) => "Nothing against it."
    (_, 0) => "{clean} against it."
    (0, _) => "Can't explain {missed}."
    else => "{clean} against it, and can't explain {missed}."
  }
}

pub fn result(peeled: Int, tested: Int) -> Text {
  "{if peeled == 0 { "none" } else { "{peeled}" }} of {tested} peeled"
}

pub fn returned(count: Int) -> Text { "{if count == 0 { "none" } else { "{count}" }} returned" }

pub const returns_advice = "Returns alone support no explanation, since they don't say how many pairs were sound. Try testing the cartons that they came from, which you can choose on the chart or on Sheet."

pub fn sample_result(sample: Sample) -> Text {
  if sample.tested is some(tested) {
    result(sample.peeled, tested)
  } else {
    returned(sample.peeled)
  }
}

// Says "Press 4 and Mold M5 are inseparable." for each half of the cause that has twins.
pub fn inseparable_sentences(cause: Cause, twins: [Twins]) -> List<Text> {
  claim result.size == cause.conditions().count(half => with_twins(half, twins).size > 1)
  claim every half in cause.conditions() {
    if with_twins(half, twins).size > 1 {
      any sentence in result {
        names_all(sentence, with_twins(half, twins)) and sentence.ends_with(" are inseparable.")
      }
    }
  }

  cause.conditions()
    .map(condition => with_twins(condition, twins))
    .filter(group => group.size > 1)
    .map(group => "{group.map(condition_name).join(" and ")} are inseparable.")
}

pub fn date_warning(warning: DateWarning) -> Text {
  match warning {
    :may_go_on(spell) =>
      "The fault may still be going on, since {spell.to} is the last {date_of(spell)}."
    :may_have_begun_earlier(spell) =>
      "The fault may have begun earlier, since {spell.from} is the first {date_of(spell)}."
    :hour_unknown => "Dates can't show the hour at which a fault began or ended, so cartons from the days on either side may be partly affected."
  }
}

fn date_of(spell: Spell) -> Text {
  condition = spell.condition else return "date on the sheet"
  "date on which the sheet has {condition_name(condition)}"
}
