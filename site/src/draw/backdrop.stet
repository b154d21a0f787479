// The sky, the far mountains, and the lake that mirrors them.
import graphics { Texture }
import shading { Camera2d, Rgb, Vec2, abs, exp, floor, fract, noise, rgb, smoothstep, vec2, white }
import ./light { Light, seconds_between_bolts }
import ./picture { horizon }
import ./shapes { luck_of }

// This part of the sky is painted once for each frame, and then looked up by all that reflects it.
pub const sky_extent = Camera2d { top_left: vec2(-40, horizon - 70), size: vec2(194, 70) }

const moon: Vec2 = vec2(80, -13.5)

pub fn paint_sky(light: Light, at: Vec2) -> Rgb {
  colors = light.colors
  rise = max(horizon - at.y, 0)
  glow = exp(-(at - light.sun).length() * 0.09) * (1 - light.night)
  clear = colors.zenith.mix(colors.haze, exp(-rise * rise * 0.0022 - rise * 0.012))
    + colors.direct * (glow * 0.45)

  // Clouds are flatter and closer together toward the horizon, and are lit from above.
  drift = vec2((at.x - 57) / (rise + 26) * 2.4 - light.time * 0.022, 150 / (rise + 17))
  thickness = billows(drift)
  lit = smoothstep(-0.13, 0.07, thickness - billows(drift - vec2(0.02, 0.14)))
  cloud = colors.zenith.mix(colors.haze, 0.65).mix(colors.cloud, lit) + colors.direct * (glow * 0.3)
  margin = smoothstep(2, 11, rise) * smoothstep(68, 50, rise) * smoothstep(95, 80, abs(at.x - 57))
  clear.mix(cloud, smoothstep(0.5, 0.66, thickness + light.gloom * 0.25) * margin * 0.9)
}

fn billows(at: Vec2) -> F32 {
  noise(at) * 0.54
    + noise(at * 2.1 + 7) * 0.26
    + noise(at * 4.5 + 3) * 0.13
    + noise(at * 9.7) * 0.07
}

pub fn sky_at(sky: Texture, at: Vec2) -> Rgb {
  sky.sample((at - sky_extent.top_left) / sky_extent.size).rgb()
}

pub fn color(light: Light, sky: Texture, at: Vec2) -> Rgb {
  out = at.y - horizon
  ripple = noise(
    vec2(at.x * 0.3 + light.time * 0.25, 210 / (abs(out) + 9) - out * 1.5 + light.time * 0.4)
  ) - 0.5
  mirrored = vec2(at.x + ripple * (0.5 + out * 0.12), horizon - out * (1.05 + ripple * 0.07))
  view = skyline(light, sky, if out < 0 { at } else { mirrored }, out < 0)
  if out < 0 { return view }

  deep = light.shade(rgb(0.012, 0.13, 0.14), 0.7 + ripple * 0.5)
  view.mix(deep, 0.2 + smoothstep(0, 30, out) * 0.64)
}

fn skyline(light: Light, sky: Texture, at: Vec2, is_direct: Bool) -> Rgb {
  var seen = sky_at(sky, at)
  if is_direct {
    seen += heavens(light, at) * (1 - light.gloom).powi(2) + bolt(light, at) + rainbow(light, at)
  }

  rise = horizon - at.y
  for range in 0..3 {
    nearness = F32(range) / 2
    top = peaks(at.x * (0.15 - nearness * 0.035) + F32(range) * 17.3) * (13.5 - nearness * 5.5)
    woods = light.shade(rgb(0.03, 0.12, 0.11), noise(at * vec2(0.9, 0.45)) * 0.9)
    air = light.colors.haze.mix(light.colors.zenith, 0.35)
    slope = woods
      .mix(air, 0.72 - nearness * 0.56)
      .mix(light.colors.haze, exp(-rise * (0.3 + nearness * 0.5)) * 0.65)
    seen = seen.mix(slope, light.coverage((rise - top) * 0.6))
  }

  seen
}

// The outline of a range of limestone towers, from 0.0 to about 1.0.
fn peaks(x: F32) -> F32 {
  towers = noise(vec2(x, 0.5)) * 0.6 + noise(vec2(x * 2.3, 4)) * 0.4
  smoothstep(0.15, 0.9, towers) * 0.85 + noise(vec2(x * 11, 9)) * 0.035 + 0.1
}

// The sun, the moon and the stars.
fn heavens(light: Light, at: Vec2) -> Rgb {
  sun = smoothstep(1.9, 1.6, (at - light.sun).length()) * (1 - light.night)
  from_moon = (at - moon).length()
  crescent = light.coverage(max(from_moon - 1.6, 1.45 - (at - moon + vec2(0.75, 0.35)).length()))
  from_star = (at.map(fract) - 0.2 - vec2(luck_of(at + 300), luck_of(at + 500)) * 0.6).length()
  star = smoothstep(0.11, 0.02, from_star) * smoothstep(0.86, 1, luck_of(at))
  rgb(1, 0.85, 0.55) * sun
    + white * ((crescent * 0.85 + exp(-from_moon * 0.4) * 0.1 + star) * light.night)
}

fn bolt(light: Light, at: Vec2) -> Rgb {
  strike = luck_of(vec2(light.time / seconds_between_bolts, 0))
  x = 5
    + strike * 96
    + noise(vec2(at.y * 0.25, strike * 50)) * 6
    + abs(fract(at.y * 0.45) - 0.5) * 1.6
  rgb(0.9, 0.9, 1.2)
    * ((exp(-abs(at.x - x) * 6) * 2 + exp(-abs(at.x - x) * 0.25) * 0.2) * light.lightning)
}

fn rainbow(light: Light, at: Vec2) -> Rgb {
  band = ((at - vec2(57, 34)).length() - 51) / 1.1
  hues = rgb(band - 0.9, band, band + 0.9).map(off => exp(-off * off * 1.6))
  (hues - exp(-band * band * 0.5) * 0.55) * (0.42 * light.rainbow * (1 - light.night))
}
