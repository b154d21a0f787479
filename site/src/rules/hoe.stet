// Cutting and filling. A stroke of the hoe keeps to the tier on which it began, so its field winds
// along the contour of the hill however the hand wanders.
import shading { Vec2 }
import ./farm { Farm, is_only_worked }
import ./fields { is_level }
import ./hill
import ./lattice { Cell }
import ./permit { Permit, anything }
import ./works { Works, floor_height, is_workable }

const blade_radius: F32 = 4.6

// How far the hand may stray from the tier and still work it.
const reach: F32 = 9

// `floor` is the field that's being made. The stroke leaves a bank between it and any other.
// `unfinished` has the cells for which there wasn't yet enough earth.
pub type Stroke { tier: Int, floor: Set<Cell>, unfinished: List<Cell> = [] }

// A stroke that begins in a field extends it, and one that begins on a bank between two joins them.
pub fn Stroke.new(works: Works, start: Cell) -> Stroke {
  var floor = works.floor_at(start)
  for cell in lattice.neighbors(start) {
    if hill.tier(cell) != hill.tier(start) or floor.has(cell) { continue }
    for joined in works.floor_at(cell) { floor.add(joined) }
  }

  Stroke { tier: hill.tier(start), floor }
}

// Returns whether there was any ground to level.
pub fn Stroke.carve(
  edit self,
  edit farm: Farm,
  hand: Vec2,
  permit: Permit = anything,
) -> ignorable Bool {
  claim is_only_worked(old farm, farm) and permit.covers(old farm, farm)

  // It harms no rice, and never banks over a floor or a notch.
  claim farm.crops == old farm.crops and spares_level_floors(old farm, farm)
  claim buries_nothing(old farm.works, farm.works)

  middle = middle_of_tier(@tier, hand) else return false
  leveled = lattice.within(blade_radius, lattice.center(middle))
    .filter(cell => @can_level(farm.works, cell) and permit.allows(farm.works, cell, :floor))
  for cell in leveled { @floor.add(cell) }

  rim = leveled.flat_map(lattice.neighbors).filter(cell => @needs_bank(farm.works, cell))

  // The highest ground goes first, so that its earth is on the heap when the fill needs it.
  cells = Set.of((leveled + rim + @unfinished).sorted_by(cell => -farm.land.ground[cell]))
  @unfinished.clear()
  for cell in cells {
    invariant farm.crops == old farm.crops and buries_nothing(old farm.works, farm.works)

    // Someone else may have leveled or notched an unfinished bank.
    if not @floor.has(cell) and farm.works.roles[cell] is :floor | :notch(_) { continue }

    // Silt is left for the crop.
    if farm.works.roles[cell] is :floor and is_level(farm.land, cell, floor_height(cell)) {
      continue
    }

    spec before = farm.works
    permit.make(edit farm, cell, if @floor.has(cell) { :floor } else { :bank })
    prove buries_nothing(before, farm.works)
    if farm.land.heap == 0 { @unfinished.push(cell) }
  }

  not leveled.is_empty()
}

// A floor that was level is just as it was, with all the silt that feeds its crop.
pub spec fn spares_level_floors(before: Farm, after: Farm) -> Bool {
  every cell: Cell {
    silt = before.land.ground[cell] - works.floor_height(cell)
    if before.works.roles[cell] is :floor and 0 <= silt <= 12 * hill.mm {
      after.works.roles[cell] is :floor and after.land.ground[cell] == before.land.ground[cell]
    }
  }
}

pub spec fn buries_nothing(before: Works, after: Works) -> Bool {
  every cell: Cell {
    if before.roles[cell] is :floor | :notch(_) { after.roles[cell] is :floor | :notch(_) }
  }
}

// The cell near the hand that's halfway up the tier, from which the blade spans all of it.
pub fn middle_of_tier(tier: Int, hand: Vec2) -> Cell? {
  halfway = hill.halfway_up(tier)
  lattice.within(reach, hand)
    .filter(cell => hill.has(cell) and hill.tier(cell) == tier)
    .min_by(cell => {
      off_middle = F32((hill.heights[cell] - halfway).abs()) / hill.tier_height
      lattice.distance(cell, hand) + off_middle * 10
    })
}

// The lowest cells of a tier are kept for its bank.
fn Stroke.can_level(self, works: Works, cell: Cell) -> Bool {
  hill.tier(cell) == @tier and is_workable(cell) and lattice.neighbors(cell).all(other => {
    is_another_field = works.roles[other] is :floor and not @floor.has(other)
    is_workable(other) and hill.tier(other) >= @tier and not is_another_field
  })
}

// On the uphill side, the face of the cut is bank enough.
fn Stroke.needs_bank(self, works: Works, cell: Cell) -> Bool {
  hill.tier(cell) == @tier and not @floor.has(cell) and works.roles[cell] is not :notch(_)
}
