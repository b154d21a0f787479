// Storms loosen earth from the slopes and the banks, and the fields catch it as silt.
import ./fields { deepest_silt }
import ./flow { Flow }
import ./hill { mm }
import ./land { Land }
import ./lattice { Cell, neighbors }
import ./works { Works, bank_height, floor_height }

// Roots keep the turf from wearing deeper than this.
const deepest_rill = 150 * mm

// Rain alone wears the ground a little, and water that runs over it wears it much more. So a bank
// that overflows is cut down, which draws more water over it. Notches and ditches are lined with
// stones.
pub fn scour(edit land: Land, works: Works, flow: Flow, rain: F32) {
  claim is_worn_within_limits(old land, land, works)

  for cell in hill.cells {
    invariant is_worn_within_limits(old land, land, works)

    running = flow.outflow[cell]
    (wear, limit) = match works.roles[cell] {
      :wild => (40.0 + running * 0.03, deepest_rill)
      :bank if is_overflowing(land, works, cell) => (120.0 + running * 1.5, bank_height)
      :bank => (120.0 + running * 0.03, bank_height)
      :floor | :notch(_) | :ditch => continue
    }

    room = max(limit - works.shortfall(land, cell), 0)
    land.scour(cell, min((wear * rain).to_int_clamped(0, 10 * mm), room))
  }
}

// Turf is never cut more than 15 cm deep, nor a bank below its floor, and nothing else wears at
// all.
spec fn is_worn_within_limits(before: Land, after: Land, works: Works) -> Bool {
  every cell: Cell {
    (was, now) = (before.ground[cell], after.ground[cell])
    now == was
      or (works.roles[cell] is :wild and was > now >= hill.heights[cell] - 150 * mm)
      or (works.roles[cell] is :bank and was > now >= floor_height(cell))
  }
}

fn is_overflowing(land: Land, works: Works, bank: Cell) -> Bool {
  neighbors(bank)
    .any(cell => works.roles[cell] is :floor and land.surface(cell) > land.ground[bank])
}

// Silt fills what has been worn away, and lies thinly on the floors.
pub fn settle(edit land: Land, works: Works) {
  claim is_silted_within_limits(old land, land, works)

  for cell in hill.cells {
    invariant is_silted_within_limits(old land, land, works)

    if land.silt[cell] == 0 { continue }

    room = works.shortfall(land, cell) + match works.roles[cell] {
      :floor => deepest_silt
      :wild => 0
      :bank | :notch(_) | :ditch => continue
    }

    land.settle(cell, min(land.silt[cell].ceil_div(12), max(room, 0)))
  }
}

// Silt never blocks a notch or a ditch, or lies so deep that a floor stops counting as level.
spec fn is_silted_within_limits(before: Land, after: Land, works: Works) -> Bool {
  every cell: Cell {
    (was, now) = (before.ground[cell], after.ground[cell])
    now == was
      or (works.roles[cell] is :wild and was < now <= hill.heights[cell])
      or (works.roles[cell] is :floor and was < now <= floor_height(cell) + 12 * mm)
  }
}
