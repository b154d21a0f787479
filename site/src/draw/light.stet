// The light at one moment of the day. Everything is colored by it, so the scene looks like one
// place.
import math { tau }
import shading { Rgb, Vec2, Vec3, cos, exp, modulo, noise, rgb, sin, smoothstep, vec2, vec3 }
import ../rules/weather { Weather }

// `time` is in seconds, for things that sway and drift. `sun` is a place in the picture, and
// `pixel` is the size of a pixel there. The five after `toward_sun` go from 0.0 to 1.0.
pub data Light {
  time: F32,
  pixel: F32,
  sun: Vec2,
  toward_sun: Vec3,
  night: F32,
  gloom: F32,
  rain: F32,
  rainbow: F32,
  lightning: F32,
  colors: Palette,
}

pub data Palette { zenith: Rgb, haze: Rgb, cloud: Rgb, direct: Rgb, ambient: Rgb }
pub Palette is vector

const noon = Palette {
  zenith: rgb(0.11, 0.36, 0.78),
  haze: rgb(0.66, 0.82, 0.88),
  cloud: rgb(1.05, 1.02, 0.96),
  direct: rgb(0.9, 0.8, 0.6),
  ambient: rgb(0.38, 0.45, 0.54),
}

const dusk = Palette {
  zenith: rgb(0.16, 0.17, 0.45),
  haze: rgb(1.05, 0.52, 0.25),
  cloud: rgb(1.15, 0.6, 0.33),
  direct: rgb(1.1, 0.52, 0.22),
  ambient: rgb(0.3, 0.28, 0.42),
}

const midnight = Palette {
  zenith: rgb(0.008, 0.018, 0.07),
  haze: rgb(0.07, 0.13, 0.27),
  cloud: rgb(0.17, 0.23, 0.38),
  direct: rgb(0.11, 0.18, 0.32),
  ambient: rgb(0.08, 0.13, 0.28),
}

const overcast = Palette {
  zenith: rgb(0.06, 0.08, 0.13),
  haze: rgb(0.24, 0.29, 0.33),
  cloud: rgb(0.07, 0.085, 0.12),
  direct: rgb(0.16, 0.18, 0.2),
  ambient: rgb(0.3, 0.37, 0.47),
}

pub const seconds_between_bolts: F32 = 5.5

fn Palette.mix(self, other: Palette, t: F32) -> Palette { self + (other - self) * t }

// The nights are short, as in midsummer.
pub fn Light.new(time: F32, pixel: F32, weather: Weather) -> Light {
  Weather { hour, gloom, rain, rainbow, .. } = weather
  (east, height) = (sin(hour * tau), 0.62 - cos(hour * tau))
  night = smoothstep(0.02, -0.24, height)
  clear = dusk.mix(noon, smoothstep(0.28, 0.76, height)).mix(midnight, night)
  lightning = exp(-modulo(time, seconds_between_bolts) * 5) * smoothstep(0.3, 0.5, rain)
  Light {
    time,
    pixel,
    sun: vec2(57 - east * 44, -4 - height * 21),
    toward_sun: vec3(-east * 0.9, 0.25, 0.55 + max(height, 0) * 0.3).normalize_or_zero(),
    night,
    gloom,
    rain,
    rainbow,
    lightning,
    colors: clear.mix(overcast * (1 - night * 0.62 + lightning * 0.6), gloom * 0.99),
  }
}

// How a surface of this color looks when `exposure` of the sun falls on it.
pub fn Light.shade(self, color: Rgb, exposure: F32) -> Rgb {
  color * (@colors.ambient + @colors.direct * exposure)
}

// It's 1.0 in the open, and less in the shadow of a cloud.
pub fn Light.sunshine(self, at: Vec2) -> F32 {
  1 - smoothstep(0.5, 0.75, noise(vec2(at.x * 0.035 - @time * 0.03, at.y * 0.07))) * 0.5
}

// It's 1.0 inside a shape and 0.0 outside, given the distance outside its edge.
pub fn Light.coverage(self, distance: F32) -> F32 {
  smoothstep(@pixel * 0.7, @pixel * -0.7, distance)
}
