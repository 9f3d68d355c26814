// Faults that lasted only some days.
import time { Date }
import ./sheet { Carton, Condition, conditions_of, dates_of }

// One condition from one date to another. With no condition, it's every carton of those days.
pub data Spell { condition: Condition?, from: Date, to: Date }

// Whether the carton had a spell's condition, on whatever date.
pub fn ran_with(condition: Condition?, carton: Carton) -> Bool {
  if condition is some(needed) { carton.has(needed) } else { true }
}

pub fn Spell.touches(self, carton: Carton) -> Bool {
  carton.date is some(date) and @from <= date <= @to and ran_with(@condition, carton)
}

// Whether its condition never ran after it, so that the sheet can't show that the fault ended.
pub fn Spell.reaches_last_date(self, cartons: [Carton]) -> Bool {
  not cartons.any(it => ran_with(@condition, it) and it.date is some(date) and date > @to)
}

pub fn Spell.reaches_first_date(self, cartons: [Carton]) -> Bool {
  not cartons.any(it => ran_with(@condition, it) and it.date is some(date) and date < @from)
}

// Its dates are the first and last of the cartons that it touches.
pub spec fn is_tight(spell: Spell, cartons: [Carton]) -> Bool {
  (any it in cartons { spell.touches(it) and it.date == spell.from })
    and (any it in cartons { spell.touches(it) and it.date == spell.to })
}

// It's simply its whole condition, or the whole sheet.
pub spec fn is_whole(spell: Spell, cartons: [Carton]) -> Bool {
  every it in cartons { spell.touches(it) == ran_with(spell.condition, it) }
}

// The spells of every carton come first, so that one of those names any others that are like it.
pub fn spells_on(cartons: [Carton]) -> List<Spell> {
  claim every spell: Spell {
    result.has(spell) == (is_tight(spell, cartons) and not is_whole(spell, cartons))
  }

  conditions = [none] + conditions_of(cartons).map(condition => some(condition))
  prove every spell: Spell {
    if is_tight(spell, cartons) { conditions.has(spell.condition) }
  }

  var found = List<Spell>()
  for done, condition in conditions {
    invariant every spell: Spell {
      found.has(spell)
        == (conditions[..done].has(spell.condition)
          and is_tight(spell, cartons)
          and not is_whole(spell, cartons))
    }

    found.append(spells_of(condition, cartons))
  }

  found
}

fn spells_of(condition: Condition?, cartons: [Carton]) -> List<Spell> {
  claim every spell: Spell {
    result.has(spell)
      == (spell.condition == condition
        and is_tight(spell, cartons)
        and not is_whole(spell, cartons))
  }

  own = cartons.filter(carton => ran_with(condition, carton))
  spans(condition, dates_of(own)).filter(spell => not own.all(carton => spell.touches(carton)))
}

fn spans(condition: Condition?, dates: [Date]) -> List<Spell> {
  claim every spell: Spell {
    result.has(spell)
      == (spell.condition == condition
        and dates.has(spell.from)
        and dates.has(spell.to)
        and spell.from <= spell.to)
  }

  dates.flat_map(from => dates.filter(to => from <= to).map(to => Spell { condition, from, to }))
}

// Drawing a spell in to the first and last dates of its cartons leaves it with the same cartons.
pub proof fn can_be_tightened(spell: Spell, cartons: [Carton]) {
  require any it in cartons { spell.touches(it) }
  claim any tight: Spell {
    tight.condition == spell.condition
      and is_tight(tight, cartons)
      and every it in cartons { tight.touches(it) == spell.touches(it) }
  }

  dates = cartons.filter(it => spell.touches(it)).filter_map(it => it.date)
  from = dates.min() else return
  to = dates.max() else return
  tight = Spell { condition: spell.condition, from, to }
  prove any it in cartons { spell.touches(it) and it.date == from }
  prove any it in cartons { spell.touches(it) and it.date == to }
  prove every it in cartons { tight.touches(it) == spell.touches(it) }
}
