// What the groups of twins mean on a real sheet.
part of twin_groups

// What's named along with a condition is all that it always occurred with, and nothing else.
pub proof fn twins_are_named_together(
  survey: Survey,
  group: [Condition],
  condition: Condition,
  other: Condition,
) {
  require survey.cartons.any(carton => carton.has(condition))
    and is_group_of(group, condition, survey.twins)
  claim group.has(other) == always_together(condition, other, survey.cartons)
}

// The report has a group for any two conditions that always occurred together.
pub proof fn twins_share_a_group(survey: Survey, condition: Condition, other: Condition) {
  require survey.cartons.any(carton => carton.has(condition)) and other != condition
  require always_together(condition, other, survey.cartons)
  claim if groups_of(survey.twins) returns groups {
    any group in groups { group.has(condition) and group.has(other) }
  }

  // Its leader is the twin whose column comes first.
  carton = survey.cartons.first_where(it => it.has(condition)) else return
  factor = Factor.all.first_where(
    it => always_together(carton.condition(it), condition, survey.cartons)
  ) else return
  leader = carton.condition(factor)
  prove every it in survey.twins { it.second != leader }

  follower = if leader == condition { other } else { condition }
  prove survey.twins.has(Twins { first: leader, second: follower })
  if groups_of(survey.twins) returns groups {
    group = groups.first_where(it => is_group_of(it, leader, survey.twins)) else return

    // The leader's group has them both.
    twins_are_named_together(survey, group, leader, condition)
    twins_are_named_together(survey, group, leader, other)
  }
}
