// Distances to simple shapes, and a sheet on which a shader stacks them like cut paper. A distance
// is negative inside its shape.
import shading { Rgb, Rgba, Vec2, floor, random, saturate, smoothstep, transparent }

pub fn disc(at: Vec2, center: Vec2, radius: F32) -> F32 { (at - center).length() - radius }

pub fn oval(at: Vec2, center: Vec2, radii: Vec2) -> F32 {
  (((at - center) / radii).length() - 1) * min(radii.x, radii.y)
}

pub fn block(at: Vec2, center: Vec2, half_size: Vec2) -> F32 {
  outside = (at - center).abs() - half_size
  max(outside.x, outside.y)
}

pub fn line(at: Vec2, from: Vec2, to: Vec2, radius: F32) -> F32 {
  span = to - from
  (at - from - span * saturate((at - from).dot(span) / span.length_squared())).length() - radius
}

// A random number from 0.0 to 1.0, which is the same all over each unit square.
pub fn luck_of(at: Vec2) -> F32 {
  random((floor(at.x) * 131 + floor(at.y) * 977).to_int_clamped(-999_999_999, 999_999_999))
}

// `pixel` is the size of a pixel in the shapes' units, and `color` is premultiplied.
pub data Sheet { pixel: F32, color: Rgba = transparent }

pub fn Sheet.lay(edit self, distance: F32, paint: Rgb) {
  @color = @color.mix(paint.opaque(), smoothstep(@pixel * 0.7, @pixel * -0.7, distance))
}

// A soft shadow on the ground around (0, 0).
pub fn Sheet.shadow(edit self, at: Vec2, radii: Vec2) {
  @color.a = smoothstep(1, 0.4, (at / radii).length()) * 0.4
}

pub fn Sheet.glow(edit self, light: Rgb) { @color += light.with_alpha(0) }
