// The investigation that's open, which is saved in the browser.
import json { Json }
import storage
import widgets/dialog
import widgets/toasts
import ./rules/evidence { Sample, Severity }
import ./rules/investigation { Investigation }
import ./rules/sheet { Carton }
import ./wording

data Saved { current: Investigation? = none }
Saved is Json

live store = storage.slot("investigation", Saved {})

pub live current = @store.value.current
pub live is_unreadable = @store.is_unreadable

pub fn new_id() -> Int { Random.below(1_000_000_000) }

// Her own investigation, which has something that she hasn't agreed to lose.
data AtStake { investigation: Investigation }

// Only one investigation is kept, so this asks before it replaces one of her own, and asks again if
// another tab has meanwhile given her more to lose. It returns false if she declines.
pub fn open(investigation: Investigation) -> Bool {
  var agreed: Investigation? = none
  loop {
    replace_agreed(agreed, investigation) catch at_stake {
      if not await ask_to_erase(at_stake.investigation, agreed is not none) { return false }
      agreed = at_stake.investigation
      continue
    }

    return true
  }
}

// The check is part of the change, so that no other tab can save between the two.
fn replace_agreed(agreed: Investigation?, replacement: Investigation) fails AtStake {
  @store.change(saved => {
    if saved.current is some(earlier) and earlier.planted is none {
      is_agreed = agreed is some(described) and earlier.has_no_more_than(described)
      if not is_agreed { fail AtStake { investigation: earlier } }
    }

    saved.current = replacement
  })
}

fn ask_to_erase(earlier: Investigation, is_asked_again: Bool) -> Bool {
  why = if is_asked_again { "What's saved has changed since you were asked. " } else { "" }
  samples = earlier.samples.size.with_noun("sample", "samples")
  await dialog.confirm(
    "Replace “{earlier.title}”?",
    detail: "{why}It has {wording.cartons(earlier.cartons.size)}. Its sheet and its {samples} will be erased from this browser.",
    accept: "Replace it",
    decline: "Keep it",
    is_destructive: true,
  )
}

// Another tab may have opened a different investigation, which `id` keeps from being changed.
fn change(id: Int, make_change: pure fn(edit Investigation)) {
  @store.change(saved => {
    if edit saved.current is some(it) and it.id == id { make_change(edit it) }
  })
}

pub fn record(id: Int, sample: Sample) { change(id, it => it.record(sample)) }

pub data NotAdded { message: Text }

// Returns the new cartons, once they're saved. The cells are read here, since another tab may have
// added to the sheet.
pub fn add_cartons(id: Int, cells: Str) -> List<Carton> fails NotAdded {
  (earlier, reading) = @store.change(saved => {
    var investigation = saved.current else fail replaced()
    if investigation.id != id { fail replaced() }
    found = investigation.add_cartons(cells) catch problem {
      fail NotAdded { message: problem.message }
    }

    (replace(edit saved.current, investigation), found)
  })

  // The store keeps a change that it couldn't save, so the cartons would show until a reload.
  if @store.has_failed {
    @store.change(saved => saved.current = copy earlier)
    fail NotAdded { message: "This browser couldn't save the new cartons, so none were added." }
  }

  reading.cartons
}

fn replaced() -> NotAdded {
  NotAdded { message: "Another tab has replaced this investigation." }
}

pub fn set_reachable(id: Int, carton: Carton, is_reachable: Bool) {
  change(id, it => it.set_reachable(carton, is_reachable))
}

pub fn set_severity(id: Int, severity: Severity) { change(id, it => it.severity = severity) }

pub action remove_sample(id: Int, at: Size, sample: Sample) {
  overlap if running

  if @current?.samples.get(at) != sample { return }
  change(id, it => _ = it.remove(at, sample))
  if await toasts.show_with_button("Removed a sample from carton {sample.carton.id}.", "Undo") {
    change(id, it => it.insert(at, sample))
  }
}
