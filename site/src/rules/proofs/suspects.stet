// Why the line-up misses no cause.
part of suspects

// What the counts in `pairs` say about the cartons.
proof fn counts_compare(first: Condition, second: Condition, cartons: [Carton]) {
  spec shared = count_with_both(cartons, first, second)
  spec in_either = count_with(cartons, first) + count_with(cartons, second) - shared
  claim shared <= count_with(cartons, first) and shared <= count_with(cartons, second)
  claim in_either <= cartons.size
  claim if shared == count_with(cartons, first) { is_within(first, second, cartons) }
  claim if shared == count_with(cartons, second) { is_within(second, first, cartons) }
  claim if shared == 0 {
    every it in cartons { not (it.has(first) and it.has(second)) }
  }

  claim if in_either == cartons.size {
    every it in cartons { it.has(first) or it.has(second) }
  }

  if cartons.size > 0 { counts_compare(first, second, cartons[1..]) }
}

// A pair that's left out touches the same cartons as a simpler cause that's listed.
proof fn pair_is_listed(
  cause: Cause,
  first: Condition,
  second: Condition,
  conditions: [Condition],
  causes: [Cause],
  cartons: [Carton],
) {
  require cause == :together(first, second) or cause == :either(first, second)
  require is_on_sheet(cause, cartons)
  require causes.has(:everywhere)
  require every condition: Condition {
    if cartons.any(carton => carton.has(condition)) {
      conditions.has(condition) and causes.has(:single(condition))
    }
  }

  require every i, a in conditions {
    every j in i + 1..conditions.size { has_pairs_of(a, conditions[j], causes, causes, cartons) }
  }

  claim any listed in causes { stands_for(listed, cause, cartons) }

  if is_within(first, second, cartons) {
    // The meeting is then the smaller half, and the alternative is the larger one.
    prove stands_for(:single(if cause is :together(_, _) { first } else { second }), cause, cartons)
  } else if is_within(second, first, cartons) {
    // The same goes the other way round.
    prove stands_for(:single(if cause is :together(_, _) { second } else { first }), cause, cartons)
  } else {
    // Otherwise it's listed with its halves in the sheet's order, unless it touches every carton.
    i = conditions.find(first) else return
    j = conditions.find(second) else return
    prove has_pairs_of(conditions[min(i, j)], conditions[max(i, j)], causes, causes, cartons)
  }
}

// A spell that's left out touches the same cartons as its condition, or as a shorter spell.
proof fn spell_is_listed(spell: Spell, causes: [Cause], cartons: [Carton]) {
  require is_on_sheet(:spell(spell), cartons)
  require causes.has(:everywhere)
  require every condition: Condition {
    if cartons.any(carton => carton.has(condition)) { causes.has(:single(condition)) }
  }

  require every other: Spell {
    if is_tight(other, cartons) and not is_whole(other, cartons) { causes.has(:spell(other)) }
  }

  claim any listed in causes { stands_for(listed, :spell(spell), cartons) }

  if not is_whole(spell, cartons) {
    can_be_tightened(spell, cartons)
  } else if spell.condition is some(condition) {
    // It's simply its whole condition.
    prove stands_for(:single(condition), :spell(spell), cartons)
  } else {
    // It's simply the whole sheet.
    prove stands_for(:everywhere, :spell(spell), cartons)
  }
}
