// Egrets, which wait on the shore until there are flooded fields to wade in. They change nothing.
import shading { Vec2, random }
import ./farm { Farm, planting_depth }
import ./hill { mm }
import ./lattice { Cell }
import ./weather { ticks_per_second }

const cells_per_second: F32 = 7

// It stands still when it's at its goal, and otherwise is flying there from `start`.
pub data Egret { start: Vec2, place: Vec2, goal: Vec2 }

pub fn flock() -> List<Egret> {
  shore = hill.cells.filter(cell => hill.heights[cell] < hill.lake_level + 80 * mm)
  List.filled_by(6, number => {
    place = lattice.center(pick(shore, number + 3))
    Egret { start: place, place, goal: place }
  })
}

fn pick(cells: [Cell], seed: Int) -> Cell {
  cells[(random(seed) * F32(cells.size)).to_int_clamped(0, cells.size - 1)]
}

pub fn tick(edit birds: List<Egret>, farm: Farm) {
  for number, edit bird in birds {
    stride = cells_per_second / ticks_per_second
    to_go = bird.goal - bird.place
    bird.place = if to_go.length() > stride {
      bird.place + to_go.normalize_or_zero() * stride
    } else {
      bird.goal
    }

    // Now and then it eyes some other spot, and goes if there's open water there.
    if bird.place != bird.goal or (farm.ticks + number * 37) % (4 * ticks_per_second) != 0 {
      continue
    }

    spot = pick(hill.cells, farm.ticks)
    is_open = (farm.crops[spot]?.maturity() else 0) < 0.5
    if is_open and farm.land.water[spot] > planting_depth and farm.is_in_field(spot) {
      (bird.start, bird.goal) = (bird.place, lattice.center(spot))
    }
  }
}
