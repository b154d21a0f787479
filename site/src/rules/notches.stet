// Choosing where a bank should be notched, and setting the sills of a field's notches.
import shading { Vec2 }
import ./farm { Farm }
import ./fields { Plot, lowest_bank }
import ./hill
import ./lattice { Cell, neighbors }
import ./permit { Permit, anything }
import ./works { Sill, floor_height }

// The banks and notches that are at the plot's own level, and so are its to change.
pub fn rim(farm: Farm, plot: Plot) -> List<Cell> {
  claim every cell in result { farm.works.roles[cell] is not :floor }
  claim every cell in result {
    floor_height(cell) == plot.level and any inside in plot.cells { neighbors(inside).has(cell) }
  }

  var found = Set<Cell>()
  for cell in plot.cells {
    for next in neighbors(cell) {
      if farm.works.roles[next] is not :floor and floor_height(next) == plot.level {
        found.add(next)
      }
    }
  }

  found.keys()
}

pub fn outlets(farm: Farm, plot: Plot) -> List<Cell> {
  rim(farm, plot).filter(cell => farm.works.roles[cell] is :notch(_))
}

// Water that's at this level could get into the cell, with every sill lowered.
fn admits_water(farm: Farm, cell: Cell, level: Int) -> Bool {
  farm.land.ground[cell] < level
    or (floor_height(cell) == level and farm.works.roles[cell] is :floor | :notch(_))
}

// Such water can't get out of these cells, and none is on a lower tier or off the hill.
spec fn is_basin(farm: Farm, cells: Set<Cell>, level: Int) -> Bool {
  every cell in cells {
    hill.has(cell)
      and floor_height(cell) >= level
      and every next in neighbors(cell) { cells.has(next) or not admits_water(farm, next, level) }
  }
}

// The plot's water has no way downhill, however the notches are set.
pub spec fn is_landlocked(farm: Farm, plot: Plot) -> Bool {
  any basin: Set<Cell> {
    is_basin(farm, basin, plot.level) and every cell in plot.cells { basin.has(cell) }
  }
}

// By the plot's own notches, or through its neighbors on that tier.
pub fn has_way_downhill(farm: Farm, plot: Plot) -> Bool {
  claim not (result and is_landlocked(farm, plot))

  leads_downhill(farm, outlets(farm, plot), plot.level, :through_fields)
}

// A notch here sends water downhill without passing it through another field.
pub fn spills_downhill(farm: Farm, notch: Cell) -> Bool {
  leads_downhill(farm, [notch], floor_height(notch), :direct)
}

// Whether water may cross a floor on its way downhill.
type Route = through_fields | direct

// Follows the water from these notches until it leaves the tier.
fn leads_downhill(farm: Farm, starts: [Cell], level: Int, route: Route) -> Bool {
  claim every basin: Set<Cell> {
    if is_basin(farm, basin, level) and (every cell in starts { basin.has(cell) }) { not result }
  }

  var wet: List<Cell> = starts, seen = Set.of(starts), done = 0
  while wet.get(done) is some(cell) {
    invariant every basin: Set<Cell> {
      if is_basin(farm, basin, level) and (every start in starts { basin.has(start) }) {
        every one in wet { basin.has(one) }
      }
    }

    if not hill.has(cell) or floor_height(cell) < level { return true }
    done += 1
    if farm.works.roles[cell] is :floor and route is :direct { continue }

    reached = neighbors(cell).filter(next => not seen.has(next) and admits_water(farm, next, level))
    seen.extend(reached)
    wet.extend(reached)
  }

  false
}

// A notch passes the whole spring only if it has two ways in and two ways out. Its other two sides
// are then the bank that flanks it.
pub fn can_cut(farm: Farm, cell: Cell) -> Bool {
  around = neighbors(cell)
  farm.works.roles[cell] is :bank
    and around.any(next => is_floor_behind(farm, cell, next))
    and any side in 0..3 {
      every turn in 0..6 {
        next = around[(side + turn) % 6]
        if turn % 3 == 0 { farm.works.roles[next] is :bank } else { is_open(farm, cell, next) }
      }
    }
}

pub fn notch_near(farm: Farm, at: Vec2, permit: Permit) -> Cell? {
  claim if result is some(cell) { farm.works.roles[cell] is :notch(_) }

  lattice.within(1.5, at)
    .first_where(cell => farm.works.roles[cell] is :notch(_) and not permit.bars(cell))
}

// The nearest bank that has room for a notch.
pub fn site_near(farm: Farm, at: Vec2) -> Cell? {
  claim if result is some(cell) { farm.works.roles[cell] is :bank }

  downhill = farm.plots.flat_map(plot => downhill_sites(farm, plot))
  banks = lattice.within(3, at).filter(cell => farm.works.roles[cell] is :bank)
  banks.first_where(cell => can_cut(farm, cell) or downhill.has(cell))
}

fn is_floor_behind(farm: Farm, bank: Cell, next: Cell) -> Bool {
  farm.works.roles[next] is :floor and floor_height(next) == floor_height(bank)
}

fn is_open(farm: Farm, bank: Cell, next: Cell) -> Bool {
  is_floor_behind(farm, bank, next) or farm.land.ground[next] < floor_height(bank)
}

// Sets every notch of the plot. If its water has no way downhill, one is also cut, as near to the
// place as can be. Returns false if there's nowhere for it.
pub fn set_outlets(
  edit farm: Farm,
  plot: Plot,
  sill: Sill,
  near: Vec2,
  permit: Permit = anything,
) -> ignorable Bool {
  claim farm.crops == old farm.crops and permit.covers(old farm, farm)
  claim result or downhill_sites(old farm, plot).is_empty()

  var chosen = outlets(farm, plot), can_spill = has_way_downhill(farm, plot)
  if not can_spill
      and downhill_sites(farm, plot).min_by(cell => lattice.distance(cell, near)) is some(site) {
    chosen.push(site)
    can_spill = true
  }

  for cell in chosen { permit.make(edit farm, cell, :notch(sill)) }
  can_spill
}

// Where a notch would spill to the tier below. A bank that zigzags may have no room for a wide one,
// and then a narrow one has to do.
pub fn downhill_sites(farm: Farm, plot: Plot) -> List<Cell> {
  claim every cell in result { farm.works.roles[cell] is :bank }

  banks = rim(farm, plot).filter(cell => farm.works.roles[cell] is :bank)
  wide = banks.filter(
    cell => can_cut(farm, cell) and neighbors(cell).any(next => floor_height(next) < plot.level)
  )

  if wide.is_empty() { banks.filter(cell => can_cut_narrowly(farm, cell)) } else { wide }
}

// It has a way downhill, and takes no flank from another notch.
fn can_cut_narrowly(farm: Farm, bank: Cell) -> Bool {
  around = neighbors(bank)
  around.count(next => farm.land.ground[next] >= floor_height(bank) + lowest_bank) >= 2
    and not around.any(next => farm.works.roles[next] is :notch(_))
    and spills_downhill(farm, bank)
}
