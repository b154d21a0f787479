// The things that move about: villagers, egrets, and a boat on the lake.
import shading { Quad, Rgb, Rgba, Vec2, abs, cos, direction, exp, rgb, sin, vec2 }
import ../rules/egrets { Egret }
import ../rules/land { Land }
import ../rules/village { Villager }
import ../rules/world { World }
import ./light { Light }
import ./picture
import ./shapes { Sheet, disc, line, oval }

type Pose = standing | walking | working | wading | flying | sailing

// Each is drawn facing right, with y running up from its foot, and is mirrored if `facing` is -1.
pub type Figure { pose: Pose, foot: Vec2, size: F32, facing: F32, tint: Rgb }

const shirts: [Rgb; 4] = [
  rgb(0.7, 0.05, 0.04), rgb(0.04, 0.1, 0.55), rgb(0.8, 0.75, 0.65), rgb(0.4, 0.06, 0.4),
]

const dark = rgb(0.025, 0.025, 0.04)
const straw = rgb(0.9, 0.7, 0.34)

pub fn all(world: World, time: F32) -> List<Figure> {
  var found = world.birds.map(bird => of_egret(world.farm.land, bird))
  for number, villager in world.village.people {
    found.push(of_villager(world.farm.land, villager, shirts[number % shirts.size]))
  }

  tack = time * 0.035
  foot = vec2(103, 28) + vec2(sin(tack) * 6, sin(tack * 2) * 1.5)
  found.push(Figure {
    pose: :sailing,
    foot,
    size: 3.4,
    facing: facing(cos(tack)),
    tint: rgb(0.62, 0.13, 0.05),
  })

  found.sorted_by(figure => figure.foot.y)
}

fn facing(heading: F32) -> F32 {
  if heading < 0 { -1 } else { 1 }
}

fn of_villager(land: Land, villager: Villager, shirt: Rgb) -> Figure {
  to_go = villager.goal() - villager.place
  pose: Pose = if villager.is_working() {
    :working
  } else if to_go.length() > 0 {
    :walking
  } else {
    :standing
  }

  Figure {
    pose,
    foot: picture.moving_foot(land, villager.place),
    size: 1.6,
    facing: facing(to_go.x),
    tint: shirt,
  }
}

fn of_egret(land: Land, bird: Egret) -> Figure {
  aloft = min(min((bird.goal - bird.place).length(), (bird.start - bird.place).length()) * 0.6, 5)
  Figure {
    pose: if aloft > 0 { :flying } else { :wading },
    foot: picture.moving_foot(land, bird.place) - vec2(0, aloft),
    size: 1.25,
    facing: facing(bird.goal.x - bird.start.x),
    tint: rgb(0.95, 0.95, 0.92),
  }
}

pub fn Figure.quad(self) -> Quad { Quad.square(@foot - vec2(0, @size * 0.65), @size * 1.1) }

pub fn Figure.color(self, light: Light, point: Vec2) -> Rgba {
  at = (point - @foot) * vec2(@facing, -1) / @size
  var sheet = Sheet { pixel: light.pixel / @size }
  if @pose is not :flying { sheet.shadow(at, vec2(0.6, 0.17)) }
  match @pose {
    :standing | :walking | :working => @person(edit sheet, at, light.time)
    :wading => @wader(edit sheet, at, light.time)
    :flying => @flier(edit sheet, at, light.time)
    :sailing => @boat(edit sheet, at.rotate(direction(sin(light.time * 1.3) * 0.03)))
  }

  sheet.color = light.shade(sheet.color.rgb(), 0.75).with_alpha(sheet.color.a)
  if @pose is not :wading | :flying {
    lantern = exp(-(at - vec2(0.4, 0.45)).length() * 9) * 3
    sheet.glow(rgb(1, 0.55, 0.15) * (max(lantern - 0.01, 0) * light.night))
  }

  sheet.color
}

fn Figure.person(self, edit sheet: Sheet, at: Vec2, time: F32) {
  swing: F32 = if @pose is :standing { 0 } else { sin(time * 13) }
  stoop: F32 = if @pose is :working { 0.26 + swing * 0.07 } else { 0 }
  (hip, neck) = (vec2(0, 0.5), vec2(stoop, 0.88 - stoop * 0.5))
  sheet.lay(line(vec2(abs(at.x), at.y), hip, vec2(0.07 + abs(swing) * 0.17, 0.04), 0.07), dark)
  sheet.lay(line(at, hip, neck - vec2(0, 0.05), 0.17), @tint)
  if @pose is :working {
    sheet.lay(line(at, neck, neck + direction(swing * 0.6 - 0.6) * 0.7, 0.035), dark)
  }

  sheet.lay(disc(at, neck + vec2(0.03, 0.2), 0.12), rgb(0.62, 0.36, 0.2))
  from_brim = at - neck - vec2(0.02, 0.24)
  sheet.lay(max(-from_brim.y, from_brim.y + abs(from_brim.x) * 0.62 - 0.26), straw)
}

fn Figure.wader(self, edit sheet: Sheet, at: Vec2, time: F32) {
  peck = max(sin(time * 0.9 + @foot.x), 0).powi(8)
  head = vec2(0.26 + peck * 0.3, 1.25 - peck * 0.85)
  sheet.lay(line(vec2(abs(at.x), at.y), vec2(0.03, 0.6), vec2(0.08, 0), 0.022), dark)
  sheet.lay(line(at, head, head + vec2(0.3, -0.05 - peck * 0.2), 0.028), straw)
  body = oval(at - vec2(0, at.x * 0.45), vec2(0, 0.66), vec2(0.34, 0.17))
  sheet.lay(min(body, min(line(at, vec2(0.2, 0.75), head, 0.05), disc(at, head, 0.08))), @tint)
}

fn Figure.flier(self, edit sheet: Sheet, at: Vec2, time: F32) {
  (body, beat) = (vec2(0, 0.66), sin(time * 8) * 0.55)
  sheet.lay(line(at, body, body + vec2(-0.85, -0.1), 0.022), dark)
  sheet.lay(line(at, body, body + vec2(0.8, 0.1), 0.028), straw)
  sheet.lay(line(at, body, body + vec2(0.2, 0.15 + beat * 0.8), 0.1), @tint * 0.75)
  sheet.lay(
    min(oval(at, body, vec2(0.55, 0.13)), line(at, body, body + vec2(-0.25, 0.1 + beat), 0.13)),
    @tint,
  )
}

fn Figure.boat(self, edit sheet: Sheet, at: Vec2) {
  wood = rgb(0.1, 0.05, 0.03)
  battens = 0.85 + sin((at.y + at.x * 0.3) * 34) * 0.15
  sheet.lay(
    max(oval(at, vec2(0.14, 0.45), vec2(0.72, 0.95)), max(at.x - 0.16, 0.32 - at.y)),
    @tint * battens,
  )
  sheet.lay(line(at, vec2(0.12, 0.1), vec2(0.12, 1.48), 0.018), wood)
  sheet.lay(max(max(at.x.powi(4) * 0.65 - at.y, -at.y), at.y - 0.15 - at.x * at.x * 0.25), wood)
}
