// Faults that lasted only some days.
import time { Date }
import ./sheet { Carton, Condition, dates_of }

// One condition from one date to another. With no condition, it's every carton of those days.
pub data Spell { condition: Condition?, from: Date, to: Date }

// Whether the carton had a spell's condition, on whatever date.
pub fn ran_with(condition: Condition?, carton: Carton) -> Bool {
  if condition is some(needed) { carton.has(needed) } else { true }
}

pub fn Spell.touches(self, carton: Carton) -> Bool {
  carton.date is some(date) and @from <= date <= @to and ran_with(@condition, carton)
}

// Whether its condition never ran after it, so that the sheet can't show that the fault ended.
pub fn Spell.reaches_last_date(self, cartons: [Carton]) -> Bool {
  not cartons.any(it => ran_with(@condition, it) and it.date is some(date) and date > @to)
}

pub fn Spell.reaches_first_date(self, cartons: [Carton]) -> Bool {
  not cartons.any(it => ran_with(@condition, it) and it.date is some(date) and date < @from)
}

// Lists each spell by the first and last dates of the cartons that it touches, and leaves out one
// that's simply its whole condition or the whole sheet.
pub fn spells_of(condition: Condition?, cartons: [Carton]) -> List<Spell> {
  own = cartons.filter(carton => ran_with(condition, carton))
  dates = dates_of(own)
  dates
    .flat_map(from => dates.filter(to => from <= to).map(to => Spell { condition, from, to }))
    .filter(spell => not own.all(carton => spell.touches(carton)))
}
