// Names and numbers, as the page says them.
import unicode
import ./rules/companions { Twins }
import ./rules/evidence { Tally }
import ./rules/sheet { Condition }
import ./rules/suspects { Cause, Suspect }

// Gives "Press 2" whether the sheet says "2" or "Press 2", and "Night shift" but "Shift B".
pub fn condition_name(condition: Condition) -> Text {
  value = condition.value
  if unicode.lower(value).contains(condition.factor.name) { return value }
  is_word = value.char_count() > 2 and not value.bytes.any(byte => byte.is_digit())
  if condition.factor == :shift and is_word {
    "{value} shift"
  } else {
    "{condition.factor.label} {value}"
  }
}

// A condition is always named along with its twins, so that none of them takes the blame alone.
pub fn with_twins(condition: Condition, twins: [Twins]) -> List<Condition> {
  [condition] + twins.filter(it => it.first == condition).map(it => it.second)
}

// The words between the two halves of a pair.
pub fn link(cause: Cause) -> Str {
  if cause is :together(_, _) { "with" } else { "and, separately," }
}

pub fn cause_name(cause: Cause, twins: [Twins]) -> Text {
  if cause is :unrecorded { return "Something not on the sheet" }
  if cause is :everywhere { return "Something in every carton" }
  cause.conditions()
    .map(condition => with_twins(condition, twins).map(condition_name).join(" / "))
    .join(" {link(cause)} ")
}

// The other causes that touch a suspect's very cartons, apart from those that its name covers.
pub fn lookalike_names(suspect: Suspect, twins: [Twins]) -> List<Text> {
  suspect.lookalikes
    .filter(
      cause => cause is not :everywhere and not twins.any(it => cause.conditions().has(it.second))
    )
    .map(cause => cause_name(cause, twins))
}

// Nothing is ever certain, so this never rounds to 0% or 100%.
pub fn percent(chance: F64) -> Text {
  whole = (chance * 100.0).round().to_int_clamped(0, 100)
  match whole {
    0 => "<1%"
    100 => ">99%"
    else => "{whole}%"
  }
}

pub fn cartons(count: Int) -> Text { count.with_noun("carton", "cartons") }
pub fn pairs(count: Int) -> Text { count.with_noun("pair", "pairs") }

// What the samples have said against a suspect.
pub fn objections(tally: Tally) -> Text {
  clean = tally.clean_samples.with_noun("clean sample", "clean samples")
  missed = tally.missed_failures.with_noun("failure", "failures")
  match (tally.clean_samples, tally.missed_failures) {
    (0, 0) => "Nothing against it."
    (_, 0) => "{clean} against it."
    (0, _) => "Can't explain {missed}."
    else => "{clean} against it, and can't explain {missed}."
  }
}

pub fn result(peeled: Int, tested: Int) -> Text {
  "{if peeled == 0 { "none" } else { "{peeled}" }} of {tested} peeled"
}

// Says "Press 4 and Mold M5 are inseparable." for each half of the cause that has twins.
pub fn inseparable_sentences(cause: Cause, twins: [Twins]) -> List<Text> {
  cause.conditions()
    .map(condition => with_twins(condition, twins))
    .filter(group => group.size > 1)
    .map(group => "{group.map(condition_name).join(" and ")} are inseparable.")
}
