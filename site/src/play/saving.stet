// Keeps the hill in the browser between visits. One tab plays it at a time, so that none saves over
// another's work.
import format { Flat }
import page
import storage
import ../rules/farm { Farm }
import ./saved_game { SavedGame, Switches }

// Another tab has taken the hill since this one did.
pub var is_elsewhere = false

live slot =
  storage.slot<SavedGame?>("terraces", none, shows_notice: false, on.outside_change: give_way())

// A tab changes this as it takes the hill, so that the others hear of it at once.
live turn =
  storage.slot<Text>("terraces_turn", "", shows_notice: false, on.outside_change: give_way())

fn give_way() { @is_elsewhere = true }

// A save whose accounts don't balance can't be read, and gives a bare hill.
pub fn take_hill() -> (Farm, Switches) {
  @slot.read_again()
  @turn.set(page.uuid())
  @is_elsewhere = false
  saved = @slot.value else return (Farm(), Switches {})
  (Farm.restore(saved.hill.value), saved.switches)
}

pub fn save(farm: Farm, switches: Switches) {
  // A tab that the browser had frozen may not have heard yet.
  @turn.read_again()
  if not @is_elsewhere {
    @slot.set(SavedGame { hill: Flat(farm.snapshot()), switches })
  }
}

pub live has_failed = @slot.has_failed
