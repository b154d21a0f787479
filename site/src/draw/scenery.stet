// The things that stand still: the woods and houses on the ridge, the spring, and the heap of
// earth.
import shading {
  Quad, Rgb, Rgba, Vec2, abs, direction, exp, fract, noise, random, rgb, saturate, sin, smoothstep,
  vec2,
}
import ../rules/farm { Farm }
import ../rules/hill
import ../rules/lattice
import ../rules/village { Village }
import ./light { Light }
import ./picture
import ./shapes { Sheet, block, disc, line, oval }

type Kind = tree | pine | house | rock | heap

// Each kind is drawn in a square whose x runs from -1 to 1, and whose y runs up from 0 at its foot.
pub type Prop { kind: Kind, foot: Vec2, size: F32, luck: F32 }

const heap_site: F32 = 58.6

pub fn props(farm: Farm, village: Village) -> List<Prop> {
  sites = village.people.map(villager => villager.home.x)
  var found = List<Prop>()
  for number in 0..150 {
    (x, row) = (3 + fract(F32(number) * 0.618) * 110, F32(number) / 150)
    is_cleared = sites.any(site => abs(x - site) < 3.6) or abs(x - 56) < 5.5
    if row > 0.35 and is_cleared { continue }

    kind = if noise(vec2(x * 0.2, 3)) + row * 0.6 < 0.5 { Kind.pine } else { Kind.tree }
    size = (1.5 + random(number) * 1.2) * (1.2 - row * 0.65)
    found.push(on_ridge(farm, kind, x, 0.6 + row * 2.6, size))
  }

  found.retain(prop => prop.size > 0)
  for x in sites { found.push(on_ridge(farm, :house, x, 3, 2.6)) }
  heap_size = (F32(farm.land.heap) / hill.meter).pow(0.25) * 0.55
  found.push(on_ridge(farm, :heap, heap_site, 4.6, min(heap_size, 3.2)))
  found + spring_rocks(farm)
}

// Where the ridge has run into the lake, the prop has no size.
fn on_ridge(farm: Farm, kind: Kind, x: F32, forward: F32, size: F32) -> Prop {
  place = vec2(x, hill.ridge(x) + forward)
  foot = picture.foot(farm.land, place)
  Prop {
    kind,
    foot,
    size: if hill.has(lattice.nearest(place)) { size } else { 0 },
    luck: fract(x * 7.31),
  }
}

const rocks: [(F32, F32, F32); _] = [
  (-1, -1.5, 1.6), (0.9, -1.3, 1.3), (-2.1, 0, 1.1), (2.1, 0.2, 1), (-2.3, 1.4, 0.6),
  (2.4, 1.6, 0.7),
]

fn spring_rocks(farm: Farm) -> List<Prop> {
  rocks.map(((x, y, size)) => {
    foot = picture.foot(farm.land, lattice.center(hill.spring) + vec2(x, y))
    Prop { kind: :rock, foot, size, luck: fract(x * 3.7) }
  })
}

pub fn Prop.quad(self) -> Quad { Quad.square(@foot - vec2(0, @size * 0.75), @size * 1.05) }

pub fn Prop.color(self, light: Light, point: Vec2) -> Rgba {
  at = (point - @foot) * vec2(1, -1) / @size
  var sheet = Sheet { pixel: light.pixel / @size }
  sheet.shadow(at, vec2(1, 0.28))
  match @kind {
    :tree => tree(edit sheet, light, at, @luck)
    :pine => pine(edit sheet, light, at, @luck)
    :house => house(edit sheet, light, at, @luck)
    :rock => mound(edit sheet, light, at, @luck, rgb(0.33, 0.33, 0.32))
    :heap => mound(
      edit sheet,
      light,
      at * vec2(1 + max(at.y, 0) * 0.9, 1.15),
      @luck,
      rgb(0.33, 0.16, 0.07),
    )
  }

  sheet.color
}

const timber = rgb(0.09, 0.05, 0.03)

fn tree(edit sheet: Sheet, light: Light, at: Vec2, luck: F32) {
  leaves = if luck > 0.93 {
    rgb(0.85, 0.42, 0.5)
  } else {
    rgb(0.035, 0.15, 0.045).mix(rgb(0.17, 0.29, 0.04), luck)
  }

  swayed = at - vec2(sin(light.time * 1.1 + luck * 20) * 0.025 * at.y, 0)
  ragged = noise(swayed * 9 + luck * 40)
  sheet.lay(line(swayed, Vec2.zero(), vec2(0, 0.8), 0.06), light.shade(timber, 0.4))
  for bough in 0..6 {
    center = vec2(0, 1.2 - F32(bough) * 0.1)
      + direction(F32(bough) * 2.4 + luck * 30) * vec2(0.2 + F32(bough) * 0.06, 0.12)
    sunny = (swayed - center).dot(vec2(light.toward_sun.x, 1)) * 1.9 + ragged * 0.5
    sheet.lay(
      disc(swayed, center, 0.33 + ragged * 0.11),
      light.shade(leaves * (0.75 + saturate(sunny) * 0.3), saturate(sunny)),
    )
  }
}

fn pine(edit sheet: Sheet, light: Light, at: Vec2, luck: F32) {
  x = at.x - sin(light.time + luck * 20) * 0.015 * at.y
  tier = fract(at.y * 3.4 + abs(x) * 0.9 + luck)
  width = (1.78 - at.y) * (0.33 - tier * 0.11)
  needles = light.shade(
    rgb(0.025, 0.11, 0.06) * (1.15 - tier * 0.45),
    saturate(0.5 + x * light.toward_sun.x * 4),
  )
  sheet.lay(block(at, vec2(0, 0.2), vec2(0.05, 0.2)), light.shade(timber, 0.4))
  sheet.lay(max(abs(x) - width, 0.24 - at.y), needles)
}

// A house on stilts, under a roof whose eaves turn up.
fn house(edit sheet: Sheet, light: Light, at: Vec2, luck: F32) {
  half = vec2(abs(at.x), at.y)
  plaster = light.shade(rgb(0.75, 0.64, 0.46), smoothstep(0.72, 0.45, at.y) * 0.8)
  lamp = rgb(1.3, 0.65, 0.16) * smoothstep(0, 0.5, light.night)
  tiles = rgb(0.42, 0.13, 0.06).mix(rgb(0.4, 0.27, 0.11), luck) * (0.88 + sin(at.x * 48) * 0.12)
  eaves = 0.68 + half.x.powi(4) * 0.22
  sheet.lay(block(half, vec2(0.55, 0.35), vec2(0.05, 0.37)), light.shade(timber, 0.5))
  sheet.lay(block(half, vec2(0, 0.46), vec2(0.53, 0.3)), plaster)
  sheet.lay(block(half, vec2(0, 0.15), vec2(0.68, 0.035)), light.shade(timber, 0.8))
  sheet.lay(block(half, vec2(0, 0.36), vec2(0.09, 0.19)), light.shade(timber, 0.2))
  sheet.lay(block(half, vec2(0.32, 0.45), vec2(0.09, 0.09)), light.shade(timber, 0) + lamp)
  sheet.lay(
    max(max(eaves - at.y, at.y - 1.22), (half.x - 0.36 - (1.3 - at.y).powi(2) * 2.1) * 0.6),
    light.shade(tiles, at.y * 0.8),
  )
  sheet.glow(lamp * (exp(-(at - vec2(0, 0.42)).length_squared() * 9) * 0.25))
}

fn mound(edit sheet: Sheet, light: Light, at: Vec2, luck: F32, color: Rgb) {
  rough = noise(at * 2.6 + luck * 30)
  sunny = saturate(at.dot(vec2(light.toward_sun.x, 0.9)) + rough * 0.4)
  outline =
    max(oval(at, vec2(0, 0.1), vec2(0.8, 0.85)) - rough * 0.18, at.x * at.x * 0.2 - 0.16 - at.y)
  sheet.lay(outline, light.shade(color * (0.7 + noise(at * 7) * 0.4), sunny))
}
