// A game in progress: the world, and what the player is doing to it.
import shading { Vec2 }
import ../draw/cursor { Cursor }
import ../draw/marks
import ../draw/picture { place_under }
import ../rules/chores { Chores }
import ../rules/farm { Farm, is_only_worked }
import ../rules/hill
import ../rules/lattice
import ../rules/tools { Gesture, Snag, Tool }
import ../rules/weather { ticks_per_second }
import ../rules/world { World, carries_on }
import ./report { Report }

// The points are in the picture.
pub type Input = press(Tool, Vec2) | drag(Vec2) | release

pub type Game { pub readonly world: World, gesture: Gesture? = none, ticks_due: F64 = 0.25 }
  claim every method { carries_on(old @world.farm, @world.farm) }
  claim every method except [advance] { is_only_worked(old @world.farm, @world.farm) }

pub fn Game.new(take farm: Farm) -> Game { Game { world: World(farm) } }

// A red mark is drawn over everything, though the cell that it marks may be hidden behind a bank.
fn aimed_place(farm: Farm, tool: Tool, at: Vec2) -> Vec2 {
  if tool.can_mend() and marks.flaw_under(farm, at) is some(cell) { return lattice.center(cell) }
  place_under(farm.land, at)
}

pub fn Game.obey(edit self, input: Input) -> Snag? {
  match input {
    :press(tool, at) => {
      place = aimed_place(@world.farm, tool, at)
      @gesture = Gesture(edit @world.farm, tool, place)
    }
    :drag(at) => {
      place = place_under(@world.farm.land, at)
      if edit @gesture is some(gesture) { gesture.drag(edit @world.farm, place) }
    }
    :release => return (try @gesture.take()).finish(edit @world.farm)
  }

  none
}

pub fn Game.advance(edit self, seconds: F64, villagers_help: Bool, chores: Chores = Chores {}) {
  @ticks_due += seconds * ticks_per_second
  while @ticks_due >= 1.0 {
    @world.tick(villagers_help, chores: chores)
    @ticks_due -= 1.0
  }
}

pub fn Game.cursor(self, tool: Tool?, pointer: Vec2?) -> Cursor {
  (some(held), some(at)) = (tool, pointer) else return cursor.hidden
  place = if @gesture is none {
    aimed_place(@world.farm, held, at)
  } else {
    place_under(@world.farm.land, at)
  }

  Cursor(held, place, hill.tier(@gesture?.start else lattice.nearest(place)))
}

pub fn Game.report(self, pointer: Vec2?) -> Report {
  Report(@world, pointer.map(at => lattice.nearest(place_under(@world.farm.land, at))))
}
