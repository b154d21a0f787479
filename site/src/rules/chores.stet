// The kinds of work that the player can give to the villagers, or keep.
import json { Json }

pub type Chore = carve | mend | set_notches | plant | reap

// Each is true if the villagers may do it.
pub data Chores {
  carve: Bool = true,
  mend: Bool = true,
  set_notches: Bool = true,
  plant: Bool = true,
  reap: Bool = true,
}

pub Chores is Json

pub fn Chores.has(self, chore: Chore) -> Bool {
  match chore {
    :carve => @carve
    :mend => @mend
    :set_notches => @set_notches
    :plant => @plant
    :reap => @reap
  }
}
