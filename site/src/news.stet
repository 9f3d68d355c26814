// Says what the latest sample changed, by comparing the findings with and without it.
import ./rules/companions { Twins }
import ./rules/evidence { Sample }
import ./rules/findings { Findings, Survey, assess }
import ./rules/investigation { Investigation }
import ./wording

pub data News { sample: Sample, effects: Text }

pub fn latest(investigation: Investigation, survey: Survey, now: Findings) -> News? {
  sample = try investigation.samples.last()
  var earlier = investigation
  _ = earlier.remove(earlier.samples.size - 1, sample)
  was = assess(earlier, survey)
  sentences =
    [biggest_move(sample, was, now, survey.twins), clearings(was, now)] + hold_changes(was, now)
  News { sample, effects: sentences.filter_map(sentence => sentence).join(" ") }
}

// Follows the suspect that had the most to lose from a clean sample, or gained most from a failure.
fn biggest_move(sample: Sample, was: Findings, now: Findings, twins: [Twins]) -> Text? {
  if sample.is_trace() { return "So few count neither way." }
  if sample.is_return() { return "Returns count neither way." }
  cause = try (if sample.is_clean() { was } else { now }).favored(sample.carton, true)
  if cause is :off_sheet { return none }
  (old_standing, standing) = (was.standing_of(cause), now.standing_of(cause))
  from = wording.percent(was.chance(old_standing.weight))
  to = wording.percent(now.chance(standing.weight))
  verb = if sample.is_clean() { "fell" } else { "rose" }
  movement = if from == to { "{verb} a little" } else { "{verb} from {from} to {to}" }
  is_first_doubt = sample.is_clean() and standing.tally.clean_samples == 1
  ending = if is_first_doubt { ", but one clean sample doesn't clear it." } else { "." }
  "{wording.cause_name(cause, twins)} {movement}{ending}"
}

fn clearings(was: Findings, now: Findings) -> Text? {
  remained = Set.of(was.remaining.map(standing => standing.suspect.cause))
  count = now.cleared.count(standing => remained.has(standing.suspect.cause))
  if count == 0 { return none }
  "{count.with_noun("suspect was", "suspects were")} cleared."
}

fn hold_changes(was: Findings, now: Findings) -> List<Text?> {
  held_before = Set.of(was.held.map(carton => carton.id))
  added = now.held.count(carton => not held_before.has(carton.id))
  released = was.held.size + added - now.held.size
  [
    if released > 0 { "{wording.cartons(released)} came off hold." } else { none },
    if added > 0 { "{wording.cartons(added)} went back on hold." } else { none },
  ]
}
