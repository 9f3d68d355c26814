// What the groups of twins mean on a real sheet.
part of twin_groups

// What's named along with a condition is all that it always occurred with, and nothing else.
pub proof fn twins_are_named_together(
  sheet: Survey,
  group: [Condition],
  condition: Condition,
  other: Condition,
) {
  require sheet.cartons.any(carton => carton.has(condition))
    and is_group_of(group, condition, sheet.twins)
  claim group.has(other) == always_together(condition, other, sheet.cartons)
}

// The report has a group for any two conditions that always occurred together.
pub proof fn twins_share_a_group(sheet: Survey, condition: Condition, other: Condition) {
  require sheet.cartons.any(carton => carton.has(condition)) and other != condition
  require always_together(condition, other, sheet.cartons)
  claim if groups_of(sheet.twins) returns groups {
    any group in groups { group.has(condition) and group.has(other) }
  }

  // Its leader is the twin whose column comes first.
  carton = sheet.cartons.first_where(it => it.has(condition)) else return
  prove carton.condition(condition.factor) == condition and carton.condition(other.factor) == other
  factor = Factor.all.first_where(
    it => always_together(carton.condition(it), condition, sheet.cartons)
  ) else return
  leader = carton.condition(factor)
  prove every it in sheet.twins { it.second != leader }

  follower = if leader == condition { other } else { condition }
  prove sheet.twins.has(Twins { first: leader, second: follower })
  if groups_of(sheet.twins) returns groups {
    group = groups.first_where(it => is_group_of(it, leader, sheet.twins)) else return

    // The leader's group has them both.
    twins_are_named_together(sheet, group, leader, condition)
    twins_are_named_together(sheet, group, leader, other)
  }
}
