// The kinds of work that the player can give to the villagers, or keep.
import json { Json }

pub type Chore = carve | mend | set_notches | plant | reap

// Each is true if the villagers may do it.
pub data Chores {
  carve: Bool = true,
  mend: Bool = true,
  set_notches: Bool = true,
  plant: Bool = true,
  reap: Bool = true,
}

pub Chores is Json

pub fn Chores.has(self, chore: Chore) -> Bool {
  match chore {
    :carve => @carve
    :mend => @mend
    :set_notches => @set_notches
    :plant => @plant
    :reap => @reap
  }
}

pub fn Chores.set(edit self, chore: Chore, is_on: Bool) {
  claim every other: Chore {
    @has(other) == if other == chore { is_on } else { (old self).has(other) }
  }

  match chore {
    :carve => @carve = is_on
    :mend => @mend = is_on
    :set_notches => @set_notches = is_on
    :plant => @plant = is_on
    :reap => @reap = is_on
  }
}
