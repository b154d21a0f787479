// What's kept between visits: the hill, and how the player left its switches.
import format { Flat }
import json { Json }
import ../rules/chores { Chores }
import ../rules/farm { Snapshot }

pub table Pace | speed: F64 | label: Str {
  paused       | 0.0        | "Pause"
  steady       | 1.0        | "Play"
  fast         | 4.0        | "Fast"
}

pub data Switches { pace: Pace = :steady, villagers_help: Bool = false, chores: Chores = Chores {} }

// A save from an earlier version has only the hill's fields.
pub data SavedGame { hill: Flat<Snapshot>, switches: Switches = Switches {} }

pub Pace is Json
pub Switches is Json
pub SavedGame is Json

// It's none if the text is damaged, its accounts don't balance, or it has figures that no game
// could reach. The saved type is an optional, but the game never saves "null", so that mustn't pass
// for a first visit.
pub fn parse(text: Str) -> SavedGame?? {
  claim if result is some(some(saved)) { saved.hill.value.has_no_huge_figure() }

  some(some(saved)) = json.try_decode<SavedGame?>(text) else return none
  if saved.hill.value.is_within_limits() { some(some(saved)) } else { none }
}
