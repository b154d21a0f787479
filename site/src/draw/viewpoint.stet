// Which part of the picture the window shows.
import shading { Camera2d, Vec2, vec2 }

// This much of the picture holds the hill and some sky.
const extent: Vec2 = vec2(112, 66)

// A narrow window begins by showing only the middle of the hill, or it would be too small to work.
const tallest_at_first: F32 = 120

pub type Viewpoint { center: Vec2, zoom: F32 }

pub fn Viewpoint.new() -> Viewpoint { Viewpoint { center: vec2(57, 11.5), zoom: 1 } }

// `aspect` is the window's width over its height.
pub fn Viewpoint.camera(self, aspect: F32) -> Camera2d {
  size = vec2(aspect, 1) * (min(height_to_fit(aspect), tallest_at_first) / @zoom)
  Camera2d { top_left: @center - size / 2, size }
}

fn height_to_fit(aspect: F32) -> F32 { max(extent.y, extent.x / aspect) }

// `uv` runs from (0, 0) to (1, 1) across the window.
pub fn Viewpoint.point_under(self, aspect: F32, uv: Vec2) -> Vec2 {
  camera = @camera(aspect)
  camera.top_left + camera.size * uv
}

// Zooms by `scale`, and brings what was under one point of the window to another.
pub fn Viewpoint.move(edit self, aspect: F32, from: Vec2, to: Vec2, scale: F32) {
  held = @point_under(aspect, from)
  @zoom = (@zoom * scale).clamp(min(tallest_at_first / height_to_fit(aspect), 1), 4)
  @center = (@center + held - @point_under(aspect, to)).max(vec2(10, -10)).min(vec2(104, 36))
}
