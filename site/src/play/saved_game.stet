// What's kept between visits: the hill, and how the player left its switches.
import format { Flat }
import json { Json }
import ../rules/farm { Snapshot }

pub table Pace | speed: F64 | label: Str {
  paused       | 0.0        | "Pause"
  steady       | 1.0        | "Play"
  fast         | 4.0        | "Fast"
}

pub data Switches { pace: Pace = :steady, villagers_help: Bool = false }

// A save from an earlier version has only the hill's fields.
pub data SavedGame { hill: Flat<Snapshot>, switches: Switches = Switches {} }

pub Pace is Json
pub Switches is Json
pub SavedGame is Json
