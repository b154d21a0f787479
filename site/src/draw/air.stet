// What hangs in the air in front of everything: rain by storm, and fireflies by night.
import shading {
  Rgba, Vec2, abs, direction, exp, floor, fract, noise, rgb, sin, smoothstep, transparent, vec2,
}
import ./light { Light }
import ./shapes { luck_of }

// The result is premultiplied.
pub fn color(light: Light, at: Vec2) -> Rgba {
  var seen = transparent
  if light.rain > 0 {
    squall = noise(vec2((at.x + at.y * 0.25) * 0.06 + light.time * 0.5, 0))
    streaks = raindrops(light, at, 1.3) + raindrops(light, at, 2.3) * 0.6
    seen =
      (light.colors.haze * 1.5 + 0.05).opaque() * ((streaks * 0.45 + squall * 0.12) * light.rain)
  }

  if light.night > 0 {
    seen += (
      rgb(0.9, 1, 0.25) * (fireflies(light, at) * light.night * (1 - light.gloom))
    ).with_alpha(0)
  }

  seen
}

fn raindrops(light: Light, at: Vec2, fineness: F32) -> F32 {
  lane = (at.x + at.y * 0.25) * fineness
  fall = at.y * fineness * 0.1 - light.time * 6 + luck_of(vec2(lane, 0)) * 9
  is_drop = smoothstep(0.4, 0.8, luck_of(vec2(lane, fall)))
  light.coverage(abs(fract(lane) - 0.5) / fineness - 0.02) * smoothstep(0.55, 1, fract(fall))
    * is_drop
}

// Each square of the picture over the hill has one, which circles inside it.
fn fireflies(light: Light, at: Vec2) -> F32 {
  square = (at / 5).map(floor)
  luck = luck_of(square)
  fly = (square + 0.5) * 5 + direction(light.time * (luck - 0.4) + luck * 90) * vec2(1.6, 1.2)
  over_hill = smoothstep(1, 0.8, ((fly - vec2(57, 14)) / vec2(52, 22)).length())
  blink = smoothstep(0.1, 0.9, sin(light.time * 1.2 + luck * 60))
  exp(-(at - fly).length() * 8) * 2.2 * blink * over_hill
}
