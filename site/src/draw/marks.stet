// Signs that explain the farm: a gate at each notch, the player's flags, and a badge over each
// field that needs something.
import shading { Quad, Rgb, Rgba, Vec2, abs, rgb, sin, vec2, white }
import ../rules/chores { Chores }
import ../rules/farm { Farm }
import ../rules/fields { Plot }
import ../rules/hill
import ../rules/lattice { Cell }
import ../rules/needs { Need }
import ../rules/works { Sill }
import ./light { Light }
import ./patches { Nudge }
import ./picture
import ./shapes { Sheet, block, line, oval }

// A gate has one board for a shallow sill, two for a deep one, and none for a drain.
pub type Gate { foot: Vec2, boards: F32 }

table boards(sill: Sill) -> F32 {
  :drain   => 0
  :shallow => 1
  :deep    => 2
}

pub fn gates(farm: Farm, layout: [Nudge]) -> List<Gate> {
  hill.cells.filter_map(cell => {
    :notch(sill) = farm.works.roles[cell] else return none
    meters = picture.meters_above_lake(works.floor_height(cell))
    Gate { foot: picture.project(layout[cell].place, meters), boards: boards(sill) }
  })
}

pub fn Gate.quad(self) -> Quad { Quad.square(@foot - vec2(0, 0.4), 1.1) }

pub fn Gate.color(self, light: Light, point: Vec2) -> Rgba {
  at = vec2(abs(point.x - @foot.x), @foot.y - point.y)
  (plank, post) = (light.shade(rgb(0.72, 0.46, 0.2), 0.7), light.shade(rgb(0.12, 0.05, 0.025), 0.7))
  var sheet = Sheet { pixel: light.pixel }
  for board in 0..2 {
    if F32(board) >= @boards { break }
    distance = block(at, vec2(0, 0.15 + F32(board) * 0.36), vec2(0.7, 0.13))
    sheet.lay(distance - 0.06, post)
    sheet.lay(distance, plank)
  }

  sheet.lay(line(at, vec2(0.72, 0), vec2(0.72, 0.85), 0.11), post)
  sheet.color
}

pub type Flag { foot: Vec2 }

pub fn flags(farm: Farm) -> List<Flag> {
  farm.flags.keys()
    .sorted()
    .map(cell => Flag { foot: picture.foot(farm.land, lattice.center(cell)) })
}

pub fn Flag.quad(self) -> Quad { Quad.square(@foot + vec2(0.7, -1.4), 1.7) }

// Like a badge it isn't shaded, so that it shows at night. It flies clear of a badge at its foot.
pub fn Flag.color(self, light: Light, point: Vec2) -> Rgba {
  at = vec2(point.x - @foot.x, @foot.y - point.y)
  flutter = sin(at.x * 3 - light.time * 4) * at.x * 0.07
  cloth = max(-at.x, abs(at.y - 2.1 - flutter) - (1.7 - at.x) * 0.35)
  pole = line(at, Vec2.zero(), vec2(0, 2.7), 0.07)
  var sheet = Sheet { pixel: light.pixel }
  sheet.lay(min(cloth - 0.1, pole - 0.05), white)
  sheet.lay(cloth, rgb(0.85, 0.02, 0.03))
  sheet.lay(pole, rgb(0.12, 0.05, 0.025))
  sheet.color
}

// It's square if the field is left to the player.
pub type Badge { at: Vec2, need: Need, is_square: Bool }

pub fn badges(farm: Farm, is_helping: Bool = false, chores: Chores = Chores {}) -> List<Badge> {
  all = farm.plots.map(plot => {
    at = picture.foot(farm.land, plot.flaw.map(lattice.center) else middle(plot))
    condition = needs.condition(farm, plot)
    Badge { at, need: condition.need, is_square: condition.is_left_to_player(is_helping, chores) }
  })

  all.filter(badge => badge.need is not :time)
}

// The middle of a curved field isn't the average of all its cells, which may lie outside it.
fn middle(plot: Plot) -> Vec2 {
  cells = plot.cells.keys().sorted_by(hill.bearing)
  skipped = max(cells.size / 2 - 6, 0)
  lattice.average(cells[skipped..cells.size - skipped])
}

const badge_radius: F32 = 0.85

// The cell whose red mark is over this point of the picture. A mark may be square, and at its
// largest reaches a tenth beyond its radius.
pub fn flaw_under(farm: Farm, point: Vec2) -> Cell? {
  farm.plots
    .filter_map(plot => plot.flaw)
    .map(cell => (cell, picture.foot(farm.land, lattice.center(cell)) - point))
    .filter(((_, off)) => max(abs(off.x), abs(off.y)) <= badge_radius * 1.1)
    .min_by(((_, off)) => off.length())
    .map(((cell, _)) => cell)
}

// A badge lies right on its place, so that a tap on the badge is a tap there.
pub fn Badge.quad(self) -> Quad { Quad.square(@at, badge_radius * 1.4) }

pub fn Badge.color(self, light: Light, point: Vec2) -> Rgba {
  radius = badge_radius * (1 + sin(light.time * 3) * 0.05)
  at = vec2(abs(point.x - @at.x), @at.y - point.y) / radius
  var sheet = Sheet { pixel: light.pixel / radius }
  from_middle = if @is_square { max(at.x, abs(at.y)) } else { at.length() }
  sheet.lay(from_middle - 1.03, white)
  sheet.lay(from_middle - 0.9, hue(@need))
  sheet.lay(symbol(@need, at), white)
  sheet.color
}

table hue(need: Need) -> Rgb {
  :mending                              => rgb(0.75, 0.03, 0.02)
  :widening or :notching or :less_water => rgb(0.28, 0.08, 0.5)
  :flooding or :more_water              => rgb(0.02, 0.18, 0.65)
  :planting or :time                    => rgb(0.03, 0.3, 0.04)
  :evening_out                          => rgb(0.6, 0.03, 0.25)
  :reaping                              => rgb(0.7, 0.28, 0.01)
}

// Each symbol is the same on both sides, so `at.x` is never negative.
fn symbol(need: Need, at: Vec2) -> F32 {
  stem = line(at, vec2(0, -0.48), vec2(0, 0.48), 0.1)
  match need {
    :mending => max(stem - 0.04, 0.08 - abs(at.y + 0.24))
    :widening => min(
      line(at, Vec2.zero(), vec2(0.55, 0), 0.1),
      line(vec2(at.x, abs(at.y)), vec2(0.6, 0), vec2(0.3, 0.3), 0.1),
    )
    :notching => min(
      line(at, vec2(0, -0.35), vec2(0.3, 0.25), 0.1),
      line(at, vec2(0.3, 0.25), vec2(0.58, 0.25), 0.1),
    )
    :flooding | :more_water => min(stem, line(at, vec2(0, 0.5), vec2(0.4, 0.1), 0.1))
    :less_water => min(stem, line(at, vec2(0, -0.5), vec2(0.4, -0.1), 0.1))
    :evening_out => min(stem, line(vec2(at.x, abs(at.y)), vec2(0, 0.58), vec2(0.3, 0.28), 0.1))
    :planting | :time =>
      min(max(stem, at.y), oval(at - vec2(0, at.x * 0.7), vec2(0.3, 0), vec2(0.3, 0.2)))
    :reaping => min(
      stem,
      min(
        line(at, vec2(0, 0.05), vec2(0.33, 0.35), 0.1),
        line(at, vec2(0, -0.33), vec2(0.36, -0.03), 0.1),
      ),
    )
  }
}
