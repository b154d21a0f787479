// The hillside's shader: turf, walls, streams and paddies.
import graphics { Fragment, Texture }
import shading { Rgb, Rgba, Vec2, noise, rgb, saturate, sin, smoothstep, vec2, vec3 }
import ../rules/hill
import ./backdrop { sky_at }
import ./cursor { Cursor }
import ./light { Light }
import ./picture { horizon }
import ./plants
import ./relief { height_at, look_up }

const earth = rgb(0.3, 0.15, 0.065)
const silty_water = rgb(0.46, 0.27, 0.11)
const foam = rgb(0.85, 0.92, 0.95)

// What the relief's maps say about the ground at one pixel. `at` is in the picture, and `place` is
// on the lattice.
type Spot {
  at: Vec2,
  place: Vec2,
  height: F32,
  slope: Vec2,
  floor: F32,
  bank: F32,
  bare: F32,
  depth: F32,
  stir: F32,
  rush: F32,
  mud: F32,
  field: F32,
  canopy: Rgba,
}

fn spot_at(shape: Texture, water: Texture, crop: Texture, at: Vec2) -> Spot {
  place = picture.unproject(at, tried => height_at(shape, tried))
  (across, along) = (vec2(0.14, 0), vec2(0, 0.12))
  slope = vec2(
    (height_at(shape, place + across) - height_at(shape, place - across)) / 0.28,
    (height_at(shape, place + along) - height_at(shape, place - along)) / 0.24,
  )
  Rgba { g: floor, b: bank, a: bare, .. } = look_up(shape, place)
  Rgba { r: depth, g: stir, b: rush, a: mud } = look_up(water, place)
  Rgba { r: planted, g: maturity, b: weakness, a: field } = look_up(crop, place)
  canopy = plants.rice_color(maturity, weakness)
    .with_alpha(planted * smoothstep(0.22, 0.72, maturity) * 0.95)
  Spot {
    at,
    place,
    height: height_at(shape, place),
    slope,
    floor,
    bank,
    bare,
    depth,
    stir,
    rush,
    mud,
    field,
    canopy,
  }
}

pub inline fn color(
  pixel: Fragment,
  light: Light,
  cursor: Cursor,
  sky: Texture,
  shape: Texture,
  water: Texture,
  crop: Texture,
) -> Rgba {
  spot = spot_at(shape, water, crop, pixel.position_2d())
  blur = min(pixel.width_of(_ => spot.floor) * 0.6, 0.2) + 0.005
  in_front = light.coverage((hill.ridge(spot.place.x) + 0.4 - spot.place.y) * 0.6)
  if in_front == 0 { return shading.transparent }
  if spot.height < 0 {
    return shallows(light, spot)
      * shading.rgba(1, 1, 1, smoothstep(0, 4, spot.place.y - hill.ridge(spot.place.x)))
  }

  in_paddy = smoothstep(0.56 - blur, 0.56 + blur, spot.floor)
  var seen = shading.black
  if in_paddy < 1 { seen = with_stream(light, spot, dry_ground(light, spot)) }

  if in_paddy > 0 { seen = seen.mix(paddy(light, sky, spot), in_paddy) }
  seen
    .mix(light.colors.haze, smoothstep(34, -10, spot.place.y) * 0.09)
    .mix(rgb(1, 0.95, 0.7), cursor.glow(spot.place, spot.height))
    .with_alpha(in_front)
}

fn shallows(light: Light, spot: Spot) -> Rgba {
  lapping = sin(spot.height * 55 - light.time * 1.3 + noise(spot.place * 0.5) * 7)
  ripple = smoothstep(0.75, 1, lapping) * smoothstep(-0.25, 0, spot.height)
  bed = rgb(0.06, 0.27, 0.22).mix(rgb(0.38, 0.36, 0.2), smoothstep(-0.14, 0, spot.height))
  light.shade(bed.mix(foam, ripple * 0.35), 0.7)
    .with_alpha(smoothstep(-0.6, 0.05, spot.height).powi(2))
}

fn dry_ground(light: Light, spot: Spot) -> Rgb {
  grain = noise(spot.at * vec2(5, 3.5))
  meadow = noise(spot.place * 0.13) * 0.6 + noise(spot.place * 0.55) * 0.28 + grain * 0.12
  turf = rgb(0.1, 0.2, 0.04).mix(rgb(0.3, 0.32, 0.075), smoothstep(0.25, 0.8, meadow))
  cover = turf
    .mix(rgb(0.42, 0.36, 0.2), smoothstep(0.16, 0.06, spot.height + grain * 0.05))
    .mix(rgb(0.17, 0.31, 0.045), smoothstep(0.1, 0.35, spot.bank))
    .mix(earth, smoothstep(0.25, 0.8, spot.bare + (grain - 0.5) * 0.3))

  // The steep faces are of clay and stones, with moss on them here and there.
  stones = noise(vec2(spot.place.x * 2.2 + spot.place.y, spot.height * 6))
  wall = (earth * (0.6 + stones * 0.7)).mix(
    rgb(0.07, 0.13, 0.03),
    smoothstep(0.4, 0.75, meadow * 0.5 + grain * 0.5),
  )
  surface = cover.mix(wall, smoothstep(0.75, 1.5, spot.slope.length()))
  normal = vec3(-spot.slope.x * 2.4, -spot.slope.y * 1.6, 1).normalize_or_zero()
  light.shade(
    surface * (0.9 + grain * 0.2),
    saturate(normal.dot(light.toward_sun)) * light.sunshine(spot.at),
  )
}

// The streaks follow the height, so they always run downhill, and stretch out over a fall.
fn with_stream(light: Light, spot: Spot, under: Rgb) -> Rgb {
  if spot.rush < 0.01 { return under }

  course = vec2(
    spot.place.x + noise(spot.place * 0.7) * 0.7,
    spot.height * 1.6 - spot.place.y * 0.8 + light.time * 3.5,
  )
  streak = noise(course * vec2(2.4, 1)) * 0.55 + noise(course * vec2(7, 2)) * 0.45
  damp = under * (1 - smoothstep(0.01, 0.2, spot.rush) * 0.45)
  clear = light.colors.zenith.mix(light.colors.haze, streak * 0.6) * rgb(0.42, 0.7, 0.64)
  white = smoothstep(0.62, 1.15, streak + min(spot.slope.length() * 0.22, 0.3) + spot.rush * 0.08)
  stream =
    clear.mix(light.shade(silty_water, 0.7), spot.mud * 0.8).mix(light.shade(foam, 0.9), white)
  damp.mix(stream, smoothstep(0.1, 0.55, spot.rush * (0.5 + streak) - light.rain * 0.18))
}

fn paddy(light: Light, sky: Texture, spot: Spot) -> Rgb {
  clods = noise(spot.place * vec2(2.6, 3.6))
  furrows = sin(spot.place.y * 9 + noise(spot.place * 0.25) * 14) * 0.07
  soil = rgb(0.36, 0.21, 0.1).mix(rgb(0.15, 0.09, 0.045), smoothstep(0, 0.003, spot.depth))
  bed = light.shade(soil * (0.85 + clods * 0.25 + furrows), 0.8 * light.sunshine(spot.at))

  // Each field mirrors its own part of the sky, and the deeper it is, the less its bed shows.
  ripple = (noise(spot.place * vec2(1.3, 4) + vec2(0.4, -1.5) * light.time) - 0.5)
    * (0.5 + min(spot.stir, 2) * 2.5 + light.rain * 4)
  rise = 5 + spot.place.y * 0.3 + spot.field * 13 + ripple * 1.6
  overhead = sky_at(sky, vec2(spot.at.x * 1.7 - 40 + ripple, horizon - rise))
  mirror = overhead.mix(light.colors.zenith, 0.22) * rgb(0.8, 0.93, 0.95)
    * (1 + ripple * 0.04 + light.night * 0.9 + light.gloom * 0.5)
  pool = mirror
    .mix(light.shade(silty_water, 0.7), spot.mud * 0.75)
    .mix(light.shade(foam, 0.9), smoothstep(0.3, 1.2, spot.rush * (0.4 + clods)))
  flooded = smoothstep(0.002, 0.012, spot.depth - clods * 0.01)
    * (0.55 + smoothstep(0, 0.13, spot.depth) * 0.42)
  bed.mix(pool, flooded).mix(light.shade(spot.canopy.rgb(), 0.25), spot.canopy.a)
    * (0.5 + smoothstep(0.54, 0.95, spot.floor) * 0.5)
}
