// What the GPU is told about each cell.
import shading { Vec2, Vec4, abs, floor, random, smoothstep, vec2, vec4 }
import ../rules/farm { Farm }
import ../rules/hill { mm }
import ../rules/lattice { Cell, cell_count }
import ../rules/rice
import ./picture

// Neighboring patches are blended, so each figure that's about one kind of ground is zero on the
// other kinds, and is later divided by that kind's share.
pub data Blend {
  shares: Vec4 = Vec4.zero(),  // The shares of floor, of bank, of notch and of ditch.
  heights: Vec4 = Vec4.zero(),  // The meters of floor, of bank and of open slope, and the scars.
  water: Vec4 = Vec4.zero(),  // The depth on a floor, the rush there and elsewhere, and the mud.
  crop: Vec4 = Vec4.zero(),  // The rice's share, maturity and weakness, and its field's own number.
}

pub Blend is vector

pub data Patch { place: Vec2, blend: Blend }

// Where each cell is drawn. Those beside the edge of a tier are moved into line with it by less
// than half a cell, which turns a bank's zigzag into a curve.
pub fn nudges() -> List<Nudge> {
  List.filled_by(cell_count, cell => if hill.has(cell) {
    nudge(cell)
  } else {
    Nudge { place: lattice.center(cell), meters: 0 }
  })
}

// `meters` is how much higher the slope is at the new place.
pub data Nudge { place: Vec2, meters: F32 }

fn nudge(cell: Cell) -> Nudge {
  toward = lattice.neighbors(cell).map(next => lattice.center(next) - lattice.center(cell))
  var slope = Vec2.zero()
  for side, next in lattice.neighbors(cell) {
    slope += toward[side] * (F32(hill.heights[next] - hill.heights[cell]) / 3)
  }

  uphill = slope.normalize_or_zero()
  spacing =
    max(abs(uphill.dot(toward[0])), max(abs(uphill.dot(toward[1])), abs(uphill.dot(toward[2]))))
  half_tier = hill.tier_height / 2
  above_edge = (hill.heights[cell] - hill.lake_level + half_tier) % hill.tier_height - half_tier
  rows = F32(above_edge) / max(slope.length() * spacing, 1)
  shift = uphill * ((floor(rows) + 0.5 - rows) * spacing * smoothstep(3, 2, abs(rows)))
  Nudge { place: lattice.center(cell) + shift, meters: slope.dot(shift) / hill.meter }
}

pub fn describe(farm: Farm, layout: [Nudge]) -> List<Patch> {
  var patches = List.filled_by(cell_count, cell => Patch {
    place: layout[cell].place,
    blend: blend_of(farm, cell, layout[cell]),
  })

  for plot in farm.plots {
    number = random(plot.first_cell)
    for cell in plot.cells { patches[cell].blend.crop.w = number }
  }

  patches
}

fn blend_of(farm: Farm, cell: Cell, moved: Nudge) -> Blend {
  land = farm.land
  meters = picture.meters_above_lake(land.ground[cell])
  depth = F32(land.water[cell]) / hill.meter
  rush = F32(farm.flow.outflow[cell]) / (10 * mm)
  mud = min(F32(land.silt[cell]) / F32(land.water[cell] + mm) * 40, 1)
  running = vec4(0, 0, min(rush, 1.5), mud)
  role = farm.works.roles[cell]
  match role {
    :floor => Blend {
      shares: vec4(1, 0, 0, 0),
      heights: vec4(meters + depth, 0, 0, 0),
      water: vec4(depth, rush, 0, mud),
      crop: crop_of(farm.crops[cell]),
    }
    :bank | :notch(_) => Blend {
      shares: vec4(0, 1, if role is :bank { 0 } else { 1 }, 0),
      heights: vec4(0, meters, 0, scar(farm, cell)),
      water: running,
    }
    :wild | :ditch => Blend {
      shares: vec4(0, 0, 0, if role is :wild { 0 } else { 1 }),
      heights: vec4(0, 0, meters + moved.meters, scar(farm, cell)),
      water: running,
    }
  }
}

// Ground that's lower than it should be has lost its turf.
fn scar(farm: Farm, cell: Cell) -> F32 { (F32(farm.shortfall(cell)) / (90 * mm)).clamp(0, 1) }

fn crop_of(crop: rice.Rice?) -> Vec4 {
  plant = crop else return Vec4.zero()
  vec4(1, plant.maturity(), plant.weakness(), 0)
}
