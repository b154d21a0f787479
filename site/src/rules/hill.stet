// The hill as nature left it, standing in a lake.
import shading { Vec2, exp, noise, sin, vec2 }
import ./lattice { Cell, cell_count }

// Earth and water are counted in milliliters. A cell is a square meter, so an amount is also a
// depth.
pub const mm = 1000
pub const meter = 1000 * mm

// Heights are measured from the bedrock.
pub const lake_level = 2 * meter

// The slope divides into tiers of this height, each of which can be leveled into a terrace.
pub const tier_height = 900 * mm
pub const tier_count = 9

const summit: Vec2 = vec2(54, 4)

pub const spring: Cell = lattice.nearest(vec2(54, 6))

// The y of the skyline. Whatever passes it is lost down the back of the hill.
pub fn ridge(x: F32) -> F32 {
  out = (x - summit.x) / 54
  2 + out * out * 9 + sin(x * 0.19 + 1) * out * 1.2
}

fn meters_above_lake(place: Vec2) -> F32 {
  away = (place - summit) / vec2(53, 51)
  bearing = away.x.atan2(away.y + 0.25)
  reach = away.length()
  spurs = sin(bearing * 6.3 + reach * 2.6 + 0.3) * 0.075 + sin(bearing * 13 - reach * 4) * 0.022
  off_stream = (place.x - summit.x - sin(place.y * 0.15 - 0.9) * place.y * 0.1) / 3
  gully = exp(-off_stream * off_stream) * 0.34
  lumps = (noise(place * 0.11) - 0.5) * 0.36
  max(8.9 * (1 - reach * (1 + spurs)) - gully + lumps, -1.5)
}

pub const heights: List<Size> = List.filled_by(cell_count, cell => {
  (meters_above_lake(lattice.center(cell)) * meter + lake_level).to_int_clamped(0, 20 * meter)
})

fn lies_on_hill(cell: Cell) -> Bool {
  place = lattice.center(cell)
  heights[cell] >= lake_level and place.y > ridge(place.x)
}

const dry_land: List<Bool> = List.filled_by(cell_count, cell => lies_on_hill(cell))

// It's false in the lake, and behind the ridge.
pub fn has(cell: Cell) -> Bool { dry_land[cell] }

// Every cell of the hill, from the farthest to the nearest.
pub const cells: List<Cell> = List<Cell>.filled_by(cell_count, cell => cell).filter(has)

// Tier 0 is at the shore.
pub fn tier(cell: Cell) -> Int { (heights[cell] - lake_level).floor_div(tier_height) }

pub fn halfway_up(tier_number: Int) -> Int {
  lake_level + tier_number * tier_height + tier_height / 2
}

// The angle around the summit, which grows from left to right.
pub fn bearing(cell: Cell) -> F32 {
  away = lattice.center(cell) - summit
  away.x.atan2(away.y)
}
