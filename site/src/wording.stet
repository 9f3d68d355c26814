// Names and numbers, as the page says them.
import time { Date }
import unicode
import ./rules/companions { Twins, always_together }
import ./rules/evidence { Sample, Tally }
import ./rules/findings { Survey }
import ./rules/sheet { Carton, Condition, Factor, conditions_of }
import ./rules/spells { Spell }
import ./rules/suspects { Cause, Suspect }

part proofs/wording

// Gives "Press 2" whether the sheet says "2" or "Press 2", and "Night shift" but "Shift B".
pub fn condition_name(condition: Condition) -> Text {
  claim result.contains(condition.value)

  value = condition.value
  if unicode.lower(value).contains(condition.factor.name) { return value }
  is_word = value.char_count() > 2 and not value.bytes.any(byte => byte.is_digit())
  if condition.factor == :shift and is_word {
    "{value} shift"
  } else {
    "{condition.factor.label} {value}"
  }
}

// A condition is always named along with its twins, so that none of them takes the blame alone.
pub fn with_twins(condition: Condition, twins: [Twins]) -> List<Condition> {
  claim is_group_of(result, condition, twins)

  [condition]
    + twins.filter(it => it.second == condition).map(it => it.first)
    + twins.filter(it => it.first == condition).map(it => it.second)
}

// Each group of conditions that always occurred together, led by the one whose column comes first.
pub fn twin_groups(twins: [Twins]) -> List<List<Condition>> {
  claim every group in result {
    any it in twins { is_group_of(group, it.first, twins) }
  }

  claim every it in twins {
    twins.any(other => other.second == it.first)
      or any group in result { is_group_of(group, it.first, twins) }
  }

  leaders = twins.map(it => it.first).filter(first => not twins.any(it => it.second == first))
  Set.of(leaders).keys().map(leader => with_twins(leader, twins))
}

// The condition comes first, and then just its twins.
spec fn is_group_of(group: [Condition], condition: Condition, twins: [Twins]) -> Bool {
  group.first() == condition and every other: Condition {
    group[1..].has(other)
      == (twins.has(Twins { first: condition, second: other })
        or twins.has(Twins { first: other, second: condition }))
  }
}

// Whether the text names each of these conditions.
spec fn names_all(text: Str, conditions: [Condition]) -> Bool {
  every condition in conditions { text.contains(condition_name(condition)) }
}

// The words between the two halves of a pair.
pub fn link(cause: Cause) -> Str {
  if cause is :together(_, _) { "with" } else { "and, separately," }
}

pub fn cause_name(cause: Cause, twins: [Twins]) -> Text {
  claim every half in cause.conditions() { names_all(result, with_twins(half, twins)) }

  name = name_without_dates(cause, twins)
  if cause is :spell(spell) { "{name} {span(spell.from, spell.to)}" } else { name }
}

pub fn name_without_dates(cause: Cause, twins: [Twins]) -> Text {
  claim every half in cause.conditions() { names_all(result, with_twins(half, twins)) }

  if cause is :unrecorded { return "Something not on the sheet" }
  if cause is :everywhere { return "Something in every carton" }
  if cause is :spell(spell) and spell.condition is none { return "Every carton" }
  cause.conditions()
    .map(condition => with_twins(condition, twins).map(condition_name).join(" / "))
    .join(" {link(cause)} ")
}

pub fn span(from: Date, to: Date) -> Text {
  if from == to { "on {from}" } else { "from {from} to {to}" }
}

// The other causes that touch a suspect's very cartons, apart from those that its name covers.
pub fn lookalike_names(suspect: Suspect, twins: [Twins]) -> List<Text> {
  claim every name in result {
    any cause in suspect.lookalikes { name == cause_name(cause, twins) }
  }

  claim every cause in suspect.lookalikes {
    result.has(cause_name(cause, twins))
      or cause is :everywhere
      or any it in twins { cause.conditions().has(it.second) }
  }

  suspect.lookalikes
    .filter(
      cause => cause is not :everywhere and not twins.any(it => cause.conditions().has(it.second))
    )
    .map(cause => cause_name(cause, twins))
}

// Nothing is ever certain, so this never rounds to 0% or 100%.
pub fn percent(chance: F64) -> Text {
  whole = (chance * 100.0).round().to_int_clamped(0, 100)
  match whole {
    0 => "<1%"
    100 => ">99%"
    else => "{whole}%"
  }
}

pub fn cartons(count: Int) -> Text { count.with_noun("carton", "cartons") }
pub fn pairs(count: Int) -> Text { count.with_noun("pair", "pairs") }

// What the samples have said against a suspect.
pub fn objections(tally: Tally) -> Text {
  clean = tally.clean_samples.with_noun("clean sample", "clean samples")
  missed = tally.missed_failures.with_noun("failure", "failures")
  match (tally.clean_samples, tally.missed_failures) {
    (0, 0) => "Nothing against it."
    (_, 0) => "{clean} against it."
    (0, _) => "Can't explain {missed}."
    else => "{clean} against it, and can't explain {missed}."
  }
}

pub fn result(peeled: Int, tested: Int) -> Text {
  "{if peeled == 0 { "none" } else { "{peeled}" }} of {tested} peeled"
}

pub fn returned(count: Int) -> Text { "{if count == 0 { "none" } else { "{count}" }} returned" }

pub const returns_advice = "Returns alone support no explanation, since they don't say how many pairs were sound. Try testing the cartons that they came from, which you can choose on the chart or on Sheet."

pub fn sample_result(sample: Sample) -> Text {
  if sample.tested is some(tested) {
    result(sample.peeled, tested)
  } else {
    returned(sample.peeled)
  }
}

// Says "Press 4 and Mold M5 are inseparable." for each half of the cause that has twins.
pub fn inseparable_sentences(cause: Cause, twins: [Twins]) -> List<Text> {
  claim result.size == cause.conditions().count(half => with_twins(half, twins).size > 1)
  claim every half in cause.conditions() {
    if with_twins(half, twins).size > 1 {
      any sentence in result {
        names_all(sentence, with_twins(half, twins)) and sentence.ends_with(" are inseparable.")
      }
    }
  }

  cause.conditions()
    .map(condition => with_twins(condition, twins))
    .filter(group => group.size > 1)
    .map(group => "{group.map(condition_name).join(" and ")} are inseparable.")
}

// What the dates can't show about a suspect that's named for a spell. Any of its spells could be
// the real one, so any of them can be the reason for a warning.
pub fn date_warnings(suspect: Suspect, cartons: [Carton]) -> List<Text> {
  if suspect.cause is not :spell(_) { return [] }
  var warnings = List<Text>()
  if suspect.spells().first_where(it => it.reaches_last_date(cartons)) is some(spell) {
    warnings.push("The fault may still be going on, since {spell.to} is the last {date_of(spell)}.")
  }

  if suspect.spells().first_where(it => it.reaches_first_date(cartons)) is some(spell) {
    warnings.push(
      "The fault may have begun earlier, since {spell.from} is the first {date_of(spell)}."
    )
  }

  warnings.push(
    "Dates can't show the hour at which a fault began or ended, so cartons from the days on either side may be partly affected."
  )
  warnings
}

fn date_of(spell: Spell) -> Text {
  condition = spell.condition else return "date on the sheet"
  "date on which the sheet has {condition_name(condition)}"
}
