// What each cell has been made into, and how high that should stand. Storms may leave the real
// ground higher or lower.
import json { Json }
import ./hill { mm }
import ./land { Land, is_only_dug }
import ./lattice { Cell, cell_count }

// A bank's top and a notch's sill are measured from the floor of their terrace.
pub const bank_height = 280 * mm

pub table Sill | height: Size {
  shallow      | 40 * mm
  deep         | 130 * mm
  drain        | 0
}

// A floor lies a little below the middle of its tier, so the cut pays for the fill and the bank.
const floor_above_foot = 310 * mm
const ditch_depth = 350 * mm

pub type Role = wild | ditch | floor | bank | notch(Sill)

pub type Works { pub readonly roles: List<Role> } where roles.size == cell_count

pub Sill is Json
pub Role is Json
pub Works is Json

pub fn Works.new() -> Works { Works { roles: List.filled(cell_count, Role.wild) } }

pub fn floor_height(cell: Cell) -> Int {
  hill.lake_level + hill.tier(cell) * hill.tier_height + floor_above_foot
}

pub fn planned_height(cell: Cell, role: Role) -> Int {
  match role {
    :wild => hill.heights[cell]
    :ditch => hill.heights[cell] - ditch_depth
    :floor => floor_height(cell)
    :bank => floor_height(cell) + bank_height
    :notch(sill) => floor_height(cell) + sill.height
  }
}

// How much lower the ground is than it should be.
pub fn Works.shortfall(self, land: Land, cell: Cell) -> Int {
  planned_height(cell, @roles[cell]) - land.ground[cell]
}

// Nobody digs around the spring, or in the woods along the ridge.
pub fn is_workable(cell: Cell) -> Bool {
  place = lattice.center(cell)
  hill.has(cell)
    and hill.tier(cell) < hill.tier_count
    and place.y > hill.ridge(place.x) + 3.5
    and lattice.distance(hill.spring, place) > 2.5
}

// If the heap runs out, the cell is left too low, and can be made again later.
pub fn Works.make(edit self, edit land: Land, cell: Cell, role: Role) {
  spec affordable = old land.ground[cell] + old land.heap
  claim every other: Cell {
    if other == cell and is_workable(cell) {
      @roles[other] == role and land.ground[other] == min(planned_height(cell, role), affordable)
    } else {
      @roles[other] == (old @roles)[other] and land.ground[other] == (old land.ground)[other]
    }
  }

  claim is_only_dug(old land, land)

  if not is_workable(cell) { return }
  @roles[cell] = role
  land.grade(cell, planned_height(cell, role))
}

// Digs a ditch, and deepens it to `bed` if that's lower. It stays above the fields of the tier
// below, so that it can't drain them.
pub fn Works.dig(edit self, edit land: Land, cell: Cell, bed: Int) -> Bool {
  spec was = old land.ground[cell]
  claim result == (is_workable(cell) and (old @roles)[cell] is :wild | :ditch)
  claim if result {
    @roles[cell] is :ditch and land.ground[cell] <= min(was, hill.heights[cell] - 350 * mm)
  } else {
    identical(self, old self) and identical(land, old land)
  }

  // Any bed that it digs still counts as a bank for a field on the tier below.
  claim land.ground[cell] == was
    or land.ground[cell] >= floor_height(cell) - hill.tier_height + 210 * mm

  if not is_workable(cell) or @roles[cell] is not :wild | :ditch { return false }

  @roles[cell] = :ditch
  deepest = floor_height(cell) - floor_above_foot - ditch_depth
  land.grade(cell, min(land.ground[cell], bed.clamp(deepest, planned_height(cell, :ditch))))
  true
}

// The cells are all floor, and no other floor touches them.
pub spec fn Works.is_set_apart(self, cells: Set<Cell>) -> Bool {
  every cell in cells {
    @roles[cell] is :floor
      and every next in lattice.neighbors(cell) { cells.has(next) or @roles[next] is not :floor }
  }
}

// The cells are all the floor that's joined to `start`. They're in one piece, since any floor
// that's set apart has either all of them or none.
pub spec fn Works.is_stretch(self, cells: Set<Cell>, start: Cell) -> Bool {
  cells.has(start) and @is_set_apart(cells) and every others: Set<Cell> {
    if @is_set_apart(others) {
      every cell in cells { others.has(cell) == others.has(start) }
    }
  }
}

// The stretch of floor that this cell is part of, which is empty if the cell isn't floor.
pub fn Works.floor_at(self, start: Cell) -> Set<Cell> {
  claim if @roles[start] is :floor { @is_stretch(result, start) } else { result.is_empty() }

  var found = Set<Cell>()
  var waiting: List<Cell> = [start]
  while waiting.pop() is some(cell) {
    invariant @roles[start] is not :floor or found.has(start) or waiting.has(start)
    invariant @roles[start] is :floor
      or (found.is_empty() and every one in waiting { one == start })
    invariant every one in found {
      @roles[one] is :floor and every next in lattice.neighbors(one) {
        found.has(next) or waiting.has(next) or @roles[next] is not :floor
      }
    }

    invariant every others: Set<Cell> {
      if @is_set_apart(others) {
        every one: Cell {
          if @roles[one] is :floor and (found.has(one) or waiting.has(one)) {
            others.has(one) == others.has(start)
          }
        }
      }
    }

    proof lattice.touching_is_mutual(cell)

    if @roles[cell] is not :floor or found.has(cell) { continue }
    found.add(cell)
    waiting.extend(lattice.neighbors(cell))
  }

  found
}
