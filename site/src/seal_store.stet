// Reads and writes the seals and records in the browser. They're under two keys, which only this
// file knows. seals.stet decides what to save, and when.
import json { Json }
import storage
import ./rules/chambers { Chamber }
import ./rules/honors { Honors }

data Seals { chambers: List<Chamber> = [] }

Seals is Json

data Gold { smallest: Map<Chamber, Int> = Map() }

Gold is Json

const seals_key = "seals"
const gold_key = "gold"

// A slot follows other tabs, and tells the player if a save fails. From then until one succeeds, it
// has what it couldn't save, and no longer reads the browser.
live seals_slot = storage.slot(seals_key, Seals {})
live gold_slot = storage.slot(gold_key, Gold {})

// What the page shows, which may include a seal that couldn't be saved.
pub live shown = Honors { sealed: @seals_slot.value.chambers, records: @gold_slot.value.smallest }

// What a reload would find. The slots can't say that once a save has failed, so this doesn't ask
// them.
pub fn stored() -> Honors {
  Honors {
    sealed: read_key<Seals>(seals_key)?.chambers else [],
    records: read_key<Gold>(gold_key)?.smallest else Map(),
  }
}

// Whether the browser has nothing, and not for want of room.
pub fn is_wiped() -> Bool {
  stored() == Honors {} and not @seals_slot.has_failed and not @gold_slot.has_failed
}

// Shows these, and tries to store them. A kind of seal that there's none of is left as it is.
pub fn write(honors: Honors) {
  if not honors.sealed.is_empty() { @seals_slot.set(Seals { chambers: honors.sealed }) }
  if not honors.records.is_empty() { @gold_slot.set(Gold { smallest: honors.records }) }
}

fn read_key<T: Json + Owned>(key: Str) -> T? { json.try_decode<T>(try Storage.get(:local, key)) }
