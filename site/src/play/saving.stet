// Keeps the hill in the browser between visits. One tab plays it at a time, so that none saves over
// another's work.
import format { Flat }
import page
import storage
import widgets/toasts
import ../rules/farm { Farm }
import ./saved_game { SavedGame, Switches }

// Another tab has taken the hill since this one did.
pub var is_elsewhere = false

live slot = storage.slot<SavedGame?>(
  "terraces",
  none,
  from_text: saved_game.parse,
  shows_notice: false,
  on.outside_change: give_way(),
)

// A tab changes this as it takes the hill, so that the others hear of it at once.
live turn =
  storage.slot<Text>("terraces_turn", "", shows_notice: false, on.outside_change: give_way())

// A save couldn't be read, and the player hasn't yet dismissed the notice of that.
live is_hill_lost = storage.slot<Bool>("terraces_lost", false, shows_notice: false)

task tell_of_lost_hill {
  run while @is_hill_lost.value

  _ = await toasts.show_with_button(
    "Your saved hill couldn't be read, so this is a new one.",
    "OK",
    kind: :warning,
    duration: 0s,
  )
  @is_hill_lost.set(false)
}

fn give_way() { @is_elsewhere = true }

// A save that can't be read gives a bare hill. The slot puts its text aside at the next save.
pub fn take_hill() -> (Farm, Switches) {
  @slot.read_again()
  @turn.set(page.uuid())
  @is_elsewhere = false

  // This comes first, since the slot goes on holding the last value that it could read.
  if @slot.is_unreadable {
    @is_hill_lost.set(true)
  } else if @slot.value is some(saved) {
    return (Farm.restore(saved.hill.value), saved.switches)
  }

  (Farm(), Switches {})
}

pub fn save(farm: Farm, switches: Switches) {
  // A tab that the browser had frozen may not have heard yet.
  @turn.read_again()
  if not @is_elsewhere {
    @slot.set(SavedGame { hill: Flat(farm.snapshot()), switches })
  }
}

pub live has_failed = @slot.has_failed
