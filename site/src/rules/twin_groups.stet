// Gathers the conditions that always occurred together into groups.
import ./companions { Twins, always_together }
import ./findings { Survey }
import ./sheet { Condition, Factor }

part proofs/twin_groups

// A condition is always named along with its twins, so that none of them takes the blame alone.
pub fn with_twins(condition: Condition, twins: [Twins]) -> List<Condition> {
  claim is_group_of(result, condition, twins)

  [condition]
    + twins.filter(it => it.second == condition).map(it => it.first)
    + twins.filter(it => it.first == condition).map(it => it.second)
}

// Each group of conditions that always occurred together, led by the one whose column comes first.
pub fn groups_of(twins: [Twins]) -> List<List<Condition>> {
  claim every group in result {
    any it in twins { is_group_of(group, it.first, twins) }
  }

  claim every it in twins {
    twins.any(other => other.second == it.first)
      or any group in result { is_group_of(group, it.first, twins) }
  }

  leaders = twins.map(it => it.first).filter(first => not twins.any(it => it.second == first))
  Set.of(leaders).keys().map(leader => with_twins(leader, twins))
}

// The condition comes first, and then just its twins.
spec fn is_group_of(group: [Condition], condition: Condition, twins: [Twins]) -> Bool {
  group.first() == condition and every other: Condition {
    group[1..].has(other)
      == (twins.has(Twins { first: condition, second: other })
        or twins.has(Twins { first: other, second: condition }))
  }
}
