// The scene is a flat picture, laid out like a scroll painting: what's farther away or higher up is
// drawn nearer the top, and nothing shrinks with distance.
import shading { Camera2d, Vec2, vec2 }
import ../rules/hill

// How far up the picture a thing moves for each cell of distance, and for each meter of height.
pub const foreshortening: F32 = 0.66
pub const lift: F32 = 1.2

// The y in the picture at which the lake meets the mountains.
pub const horizon: F32 = 2.5

// This much of the picture holds the hill and some sky.
const middle: Vec2 = vec2(57, 11.5)
const extent: Vec2 = vec2(112, 64)

pub fn meters_above_lake(height: Int) -> F32 { F32(height - hill.lake_level) / hill.meter }

pub fn project(place: Vec2, meters: F32) -> Vec2 {
  vec2(place.x, place.y * foreshortening - meters * lift)
}

// Shows the whole hill in a window whose width is `aspect` times its height.
pub fn camera(aspect: F32) -> Camera2d {
  size = vec2(aspect, 1) * max(extent.y, extent.x / aspect)
  Camera2d { top_left: middle - size / 2, size }
}

// The place that's drawn at this point of the picture, given the meters above the lake of each
// place. Nearer ground is always drawn lower, so it's found by halving.
pub inline fn unproject(at: Vec2, height_at: fn(Vec2) -> F32) -> Vec2 {
  var far = at.y / foreshortening, span: F32 = 18
  for _ in 0..11 {
    span /= 2
    halfway = vec2(at.x, far + span)
    if project(halfway, max(height_at(halfway), 0)).y < at.y { far += span }
  }

  vec2(at.x, far + span / 2)
}
