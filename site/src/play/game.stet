// A game in progress: the farm, and what the player is doing to it.
import shading { Vec2 }
import ../draw/picture { place_under }
import ../rules/farm { Farm }
import ../rules/tools { Gesture, Snag, Tool }
import ../rules/weather { ticks_per_second }

// The points are in the picture.
pub type Input = press(Tool, Vec2) | drag(Vec2) | release

pub type Game { pub readonly farm: Farm, gesture: Gesture? = none, ticks_due: F64 = 0.25 }

pub fn Game.new() -> Game { Game { farm: Farm() } }

pub fn Game.obey(edit self, input: Input) -> Snag? {
  match input {
    :press(tool, at) => {
      place = place_under(@farm.land, at)
      @gesture = Gesture(edit @farm, tool, place)
    }
    :drag(at) => {
      place = place_under(@farm.land, at)
      if edit @gesture is some(gesture) { gesture.drag(edit @farm, place) }
    }
    :release => return (try @gesture.take()).finish(edit @farm)
  }

  none
}

pub fn Game.advance(edit self, seconds: F64) {
  @ticks_due += seconds * ticks_per_second
  while @ticks_due >= 1.0 {
    @farm.tick()
    @ticks_due -= 1.0
  }
}
