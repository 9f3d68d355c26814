// The investigation that's open, which is saved in the browser.
import json { Json }
import storage
import ./rules/investigation { Investigation }
import ./rules/practice

data Saved { current: Investigation? = none }
Saved is Json

live store = storage.slot("investigation", Saved {})

pub live current = @store.value.current

fn new_id() -> Int { Random.below(1_000_000_000) }

pub fn start_practice(case: practice.Case) {
  @store.set(Saved { current: practice.open(case, new_id()) })
}
