// Storms loosen earth from the slopes and the banks, and the fields catch it as silt.
import ./fields { deepest_silt }
import ./flow { Flow }
import ./hill { mm }
import ./land { Land }
import ./lattice { Cell, neighbors }
import ./works { Works, bank_height }

// Roots keep the turf from wearing deeper than this.
const deepest_rill = 150 * mm

// Rain alone wears the ground a little, and water that runs over it wears it much more. So a bank
// that overflows is cut down, which draws more water over it. Notches and ditches are lined with
// stones.
pub fn scour(edit land: Land, works: Works, flow: Flow, rain: F32) {
  for cell in hill.cells {
    running = flow.outflow[cell]
    (wear, limit) = match works.roles[cell] {
      :wild => (40.0 + running * 0.03, deepest_rill)
      :bank if is_overflowing(land, works, cell) => (120.0 + running * 1.5, bank_height)
      :bank => (120.0 + running * 0.03, bank_height)
      :floor | :notch(_) | :ditch => continue
    }

    room = max(limit - works.shortfall(land, cell), 0)
    land.scour(cell, min((wear * rain).to_int_clamped(0, 10 * mm), room))
  }
}

fn is_overflowing(land: Land, works: Works, bank: Cell) -> Bool {
  neighbors(bank)
    .any(cell => works.roles[cell] is :floor and land.surface(cell) > land.ground[bank])
}

// Silt fills what has been worn away, and lies thinly on the floors.
pub fn settle(edit land: Land, works: Works) {
  for cell in hill.cells {
    if land.silt[cell] == 0 { continue }

    room = works.shortfall(land, cell) + match works.roles[cell] {
      :floor => deepest_silt
      :wild => 0
      :bank | :notch(_) | :ditch => continue
    }

    land.settle(cell, min(land.silt[cell].ceil_div(12), max(room, 0)))
  }
}
