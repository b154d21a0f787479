// The scene is a flat picture, laid out like a scroll painting: what's farther away or higher up is
// drawn nearer the top, and nothing shrinks with distance.
import shading { Vec2, vec2 }
import ../rules/hill
import ../rules/land { Land }
import ../rules/lattice

// How far up the picture a thing moves for each cell of distance, and for each meter of height.
pub const foreshortening: F32 = 0.66
pub const lift: F32 = 1.2

// The y in the picture at which the lake meets the mountains.
pub const horizon: F32 = 2.5

pub fn meters_above_lake(height: Int) -> F32 { F32(height - hill.lake_level) / hill.meter }

pub fn project(place: Vec2, meters: F32) -> Vec2 {
  vec2(place.x, place.y * foreshortening - meters * lift)
}

// The place that's drawn at this point of the picture, given the meters above the lake of each
// place. Nearer ground is always drawn lower, so it's found by halving.
pub inline fn unproject(at: Vec2, height_at: fn(Vec2) -> F32) -> Vec2 {
  var far = at.y / foreshortening, span: F32 = 18
  for _ in 0..11 {
    span /= 2
    halfway = vec2(at.x, far + span)
    if project(halfway, max(height_at(halfway), 0)).y < at.y { far += span }
  }

  vec2(at.x, far + span / 2)
}

fn surface_at(land: Land, place: Vec2) -> F32 {
  meters_above_lake(land.surface(lattice.nearest(place)))
}

// Where to draw something that stands at this place.
pub fn foot(land: Land, place: Vec2) -> Vec2 { project(place, max(surface_at(land, place), 0)) }

// The same for something that moves, which mustn't jump as it passes from one cell to the next.
pub fn moving_foot(land: Land, place: Vec2) -> Vec2 {
  var meters: F32 = 0, total: F32 = 0.0001
  for cell in lattice.within(1.2, place) {
    weight = 1.2 - lattice.distance(cell, place)
    meters += meters_above_lake(land.surface(cell)) * weight
    total += weight
  }

  project(place, max(meters / total, 0))
}

// The whole face of a wall is drawn from one line on the ground. Stepping back a little makes a tap
// on it a tap on its bank.
pub fn place_under(land: Land, at: Vec2) -> Vec2 {
  unproject(at, place => surface_at(land, place)) - vec2(0, 0.02)
}
