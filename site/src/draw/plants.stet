// Tufts of rice, and of the wild grass that grows where nobody has dug.
import shading {
  Quad, Rgb, Rgba, Vec2, abs, clamp, noise, random, rgb, round, sin, smoothstep, vec2,
}
import ../rules/farm { Farm }
import ../rules/hill { mm }
import ../rules/lattice { Cell }
import ../rules/works { is_workable }
import ./light { Light }
import ./patches { Nudge }
import ./picture

// `heads` is how far the tips have swollen, into grain or flowers, from 0.0 to 1.0.
pub data Tuft { foot: Vec2, height: F32, leaf: Rgb, tip: Rgb, heads: F32 }

// Rice goes from pale green through deep green to gold, and browns as it weakens.
pub fn rice_color(maturity: F32, weakness: F32) -> Rgb {
  rgb(0.24, 0.55, 0.06)
    .mix(rgb(0.075, 0.42, 0.06), smoothstep(0.2, 0.5, maturity))
    .mix(rgb(0.42, 0.55, 0.05), smoothstep(0.62, 0.85, maturity))
    .mix(rgb(0.86, 0.54, 0.06), smoothstep(0.8, 1, maturity))
    .mix(rgb(0.27, 0.18, 0.1), smoothstep(0.35, 1.05, weakness))
}

const petals: [Rgb; 3] = [rgb(0.9, 0.88, 0.75), rgb(0.85, 0.35, 0.5), rgb(0.9, 0.7, 0.12)]

// They're in order from far to near.
pub fn tufts(farm: Farm, layout: [Nudge]) -> List<Tuft> {
  var found = List<Tuft>()
  for cell in hill.cells {
    luck = random(cell)
    if farm.crops[cell] is some(rice) {
      maturity = rice.maturity()
      leaf = rice_color(maturity, rice.weakness()) * (0.88 + luck * 0.24)
      found.push(Tuft {
        foot: picture.project(
          layout[cell].place,
          picture.meters_above_lake(farm.land.surface(cell)),
        ),
        height: 0.4 + smoothstep(0, 0.75, maturity) * (0.5 + luck * 0.15),
        leaf,
        tip: leaf * 1.15 + 0.03,
        heads: smoothstep(0.7, 1, maturity),
      })
    } else if luck < 0.16 and is_meadow(farm, cell) {
      found.push(wild_tuft(farm, layout[cell].place, luck / 0.16))
    }
  }

  found
}

fn is_meadow(farm: Farm, cell: Cell) -> Bool {
  farm.works.roles[cell] is :wild and farm.land.water[cell] < 7 * mm and is_workable(cell)
}

fn wild_tuft(farm: Farm, place: Vec2, luck: F32) -> Tuft {
  leaf = rgb(0.13, 0.25, 0.04).mix(rgb(0.34, 0.38, 0.1), luck)
  blooms = noise(place * 0.17 + 5) > 0.66
  petal = petals[(noise(place * 0.09) * 3).to_int_clamped(0, 2)]
  Tuft {
    foot: picture.foot(farm.land, place),
    height: 0.5 + luck * 0.4,
    leaf,
    tip: if blooms { petal } else { leaf * 1.3 },
    heads: if blooms { 1 } else { 0 },
  }
}

pub fn Tuft.quad(self) -> Quad {
  Quad.rectangle(@foot - vec2(0, @height / 2), vec2(0.8 + @height * 1.7, @height + 0.4), 0)
}

// Each tuft is two clumps, one a little behind the other.
pub fn Tuft.color(self, light: Light, at: Vec2) -> Rgba {
  gust = sin(light.time * 1.7 - @foot.x * 0.22 + @foot.y * 0.3)
  lean = 0.08 + gust * 0.13 + @heads * 0.1
  behind = @clump(light, at - @foot + vec2(0.25, 0.14), lean)
  front = @clump(light, at - @foot - vec2(0.25, 0.14), lean)
  seen = if front.a > behind.a * 0.5 { front } else { behind }
  light.shade(seen.rgb(), (0.8 + gust * 0.1) * light.sunshine(@foot))
    .with_alpha(max(front.a, behind.a))
}

// A fan of five blades. Only the one that's nearest to the pixel is worked out.
fn Tuft.clump(self, light: Light, offset: Vec2, lean: F32) -> Rgba {
  up = max(-offset.y, 0.001)
  across = offset.x - lean * up * up
  gap = up * (0.17 + up * 0.07) + 0.012
  blade = clamp(round(across / gap), -2, 2)
  length = @height * (1 - blade * blade * 0.07)
  along = up / length
  width = 0.04 * (1.25 - along) + @heads * 0.045 * smoothstep(0.55, 0.8, along)
  distance = max(abs(across - blade * gap) - width, max(offset.y, up - length))
  (@leaf * (0.5 + along * 0.6)).mix(@tip, smoothstep(0.6, 0.8, along))
    .with_alpha(light.coverage(distance))
}
