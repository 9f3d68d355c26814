// What the dates can't show about a spell.
import ./sheet { Carton }
import ./spells { Spell }
import ./suspects { Suspect }

pub type DateWarning = may_go_on(Spell) | may_have_begun_earlier(Spell) | hour_unknown

// Only a suspect that's named for a spell gets any. Any of its spells could be the real one, so any
// of them can be the reason for a warning.
pub fn warnings_for(suspect: Suspect, cartons: [Carton]) -> List<DateWarning> {
  if suspect.cause is not :spell(_) { return [] }
  var warnings = List<DateWarning>()
  if suspect.spells().first_where(it => it.reaches_last_date(cartons)) is some(spell) {
    warnings.push(:may_go_on(spell))
  }

  if suspect.spells().first_where(it => it.reaches_first_date(cartons)) is some(spell) {
    warnings.push(:may_have_begun_earlier(spell))
  }

  warnings.push(:hour_unknown)
  warnings
}
