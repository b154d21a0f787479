// The farm, and everyone who lives on it.
import ./chores { Chores }
import ./egrets { Egret }
import ./farm { Farm, is_one_tick_on, is_only_worked }
import ./land { keeps_books }
import ./lattice { Cell }
import ./permit { keeps_to }
import ./village { Village, spares_stakes }

pub data World { farm: Farm, village: Village, birds: List<Egret> }

pub fn World.new(take farm: Farm) -> World {
  village = Village(farm)
  World { farm, village, birds: egrets.flock() }
}

// Over any run of ticks and work, the books are kept, the spring gives 24 liters a tick, the
// harvest never falls, and no plant gains more than one step of growth for each beat.
pub spec fn carries_on(before: Farm, after: Farm) -> Bool {
  beats = after.ticks / 30 - before.ticks / 30
  keeps_books(before.land, after.land)
    and after.ticks >= before.ticks
    and after.land.from_spring == before.land.from_spring + 24_000 * (after.ticks - before.ticks)
    and after.harvested_grams >= before.harvested_grams
    and every cell: Cell { growth_at(after, cell) <= growth_at(before, cell) + beats }
}

spec fn growth_at(farm: Farm, cell: Cell) -> Int { farm.crops[cell]?.growth else 0 }

pub fn World.tick(edit self, villagers_help: Bool, chores: Chores = Chores {}) {
  claim any ticked: Farm {
    is_one_tick_on(old @farm, ticked)
      and is_only_worked(ticked, @farm)
      and spares_stakes(ticked, @farm)
      and keeps_to(chores, ticked, @farm)
  }

  claim carries_on(old @farm, @farm)

  @farm.tick()
  @village.tick(edit @farm, villagers_help, chores: chores)
  egrets.tick(edit @birds, @farm)
}
