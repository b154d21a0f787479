// Keeps the hill in the browser between visits.
import storage
import ../rules/farm { Farm, Snapshot }

live slot = storage.slot<Snapshot?>("terraces", none, shows_notice: false)

// A save whose accounts don't balance can't be read, and gives a bare hill.
pub fn load() -> Farm {
  if @slot.value is some(snapshot) { Farm.restore(snapshot) } else { Farm() }
}

pub fn save(farm: Farm) { @slot.set(farm.snapshot()) }

pub live has_failed = @slot.has_failed
