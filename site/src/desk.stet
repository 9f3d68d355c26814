// The investigation that's open, which is saved in the browser.
import json { Json }
import storage
import widgets/dialog
import widgets/toasts
import ./rules/evidence { Sample, Severity }
import ./rules/investigation { Investigation }
import ./rules/sheet { Carton }

data Saved { current: Investigation? = none }
Saved is Json

live store = storage.slot("investigation", Saved {})

pub live current = @store.value.current
pub live is_unreadable = @store.is_unreadable

pub fn new_id() -> Int { Random.below(1_000_000_000) }

// Only one investigation is kept, so this asks before it replaces one of her own. It returns false
// if she declines.
pub fn open(take investigation: Investigation) -> Bool {
  if @current is some(earlier) and earlier.planted is none {
    is_sure = await dialog.confirm(
      "Replace “{earlier.title}”?",
      detail: "Its sheet and its {earlier.samples.size.with_noun("sample", "samples")} will be erased from this browser.",
      accept: "Replace it",
      decline: "Keep it",
      is_destructive: true,
    )
    if not is_sure { return false }
  }

  @store.set(Saved { current: investigation })
  true
}

// Another tab may have opened a different investigation, which `id` keeps from being changed.
fn change(id: Int, make_change: pure fn(edit Investigation)) {
  @store.change(saved => {
    if edit saved.current is some(it) and it.id == id { make_change(edit it) }
  })
}

pub fn record(id: Int, sample: Sample) { change(id, it => it.record(sample)) }

pub data NotAdded { message: Text }

// Returns the new cartons, once they're saved. The cells are read here, since another tab may have
// added to the sheet.
pub fn add_cartons(id: Int, cells: Str) -> List<Carton> fails NotAdded {
  (earlier, reading) = @store.change(saved => {
    var investigation = saved.current else fail replaced()
    if investigation.id != id { fail replaced() }
    found = investigation.add_cartons(cells) catch problem {
      fail NotAdded { message: problem.message }
    }

    (replace(edit saved.current, investigation), found)
  })

  // The store keeps a change that it couldn't save, so the cartons would show until a reload.
  if @store.has_failed {
    @store.change(saved => saved.current = copy earlier)
    fail NotAdded { message: "This browser couldn't save the new cartons, so none were added." }
  }

  reading.cartons
}

fn replaced() -> NotAdded {
  NotAdded { message: "Another tab has replaced this investigation." }
}

pub fn set_reachable(id: Int, carton: Carton, is_reachable: Bool) {
  change(id, it => it.set_reachable(carton, is_reachable))
}

pub fn set_severity(id: Int, severity: Severity) { change(id, it => it.severity = severity) }

pub action remove_sample(id: Int, at: Size, sample: Sample) {
  overlap if running

  if @current?.samples.get(at) != sample { return }
  change(id, it => _ = it.remove(at, sample))
  if await toasts.show_with_button("Removed a sample from carton {sample.carton.id}.", "Undo") {
    change(id, it => it.insert(at, sample))
  }
}
