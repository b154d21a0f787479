// Choosing where a bank should be notched, and setting the sills of a field's notches.
import shading { Vec2 }
import ./farm { Farm }
import ./fields { Plot, lowest_bank }
import ./hill
import ./lattice { Cell, neighbors }
import ./permit { Permit, anything }
import ./works { Sill, floor_height }

// The banks and notches that are at the plot's own level, and so are its to change.
pub fn rim(farm: Farm, plot: Plot) -> List<Cell> {
  claim every cell in result { farm.works.roles[cell] is not :floor }

  var found = Set<Cell>()
  for cell in plot.cells {
    for next in neighbors(cell) {
      if farm.works.roles[next] is not :floor and floor_height(next) == plot.level {
        found.add(next)
      }
    }
  }

  found.keys()
}

pub fn outlets(farm: Farm, plot: Plot) -> List<Cell> {
  rim(farm, plot).filter(cell => farm.works.roles[cell] is :notch(_))
}

// Water that's at this level could get into the cell, with every sill lowered.
spec fn admits_water(farm: Farm, cell: Cell, level: Int) -> Bool {
  farm.land.ground[cell] < level
    or (floor_height(cell) == level and farm.works.roles[cell] is :floor | :notch(_))
}

// Such water can't get out of these cells, and none is on a lower tier or off the hill.
spec fn is_basin(farm: Farm, cells: Set<Cell>, level: Int) -> Bool {
  every cell in cells {
    hill.has(cell)
      and floor_height(cell) >= level
      and every next in neighbors(cell) { cells.has(next) or not admits_water(farm, next, level) }
  }
}

// The plot's water has no way downhill, however the notches are set.
pub spec fn is_landlocked(farm: Farm, plot: Plot) -> Bool {
  any basin: Set<Cell> {
    is_basin(farm, basin, plot.level) and every cell in plot.cells { basin.has(cell) }
  }
}

// A notch passes the whole spring only if it has two ways in and two ways out. Its other two sides
// are then the bank that flanks it.
pub fn can_cut(farm: Farm, cell: Cell) -> Bool {
  around = neighbors(cell)
  farm.works.roles[cell] is :bank
    and around.any(next => is_floor_behind(farm, cell, next))
    and any side in 0..3 {
      every turn in 0..6 {
        next = around[(side + turn) % 6]
        if turn % 3 == 0 { farm.works.roles[next] is :bank } else { is_open(farm, cell, next) }
      }
    }
}

// The nearest bank that has room for a notch.
pub fn site_near(farm: Farm, at: Vec2) -> Cell? {
  claim if result is some(cell) { farm.works.roles[cell] is :bank }

  downhill = farm.plots.flat_map(plot => downhill_sites(farm, plot))
  banks = lattice.within(3, at).filter(cell => farm.works.roles[cell] is :bank)
  banks.first_where(cell => can_cut(farm, cell) or downhill.has(cell))
}

fn is_floor_behind(farm: Farm, bank: Cell, next: Cell) -> Bool {
  farm.works.roles[next] is :floor and floor_height(next) == floor_height(bank)
}

fn is_open(farm: Farm, bank: Cell, next: Cell) -> Bool {
  is_floor_behind(farm, bank, next) or farm.land.ground[next] < floor_height(bank)
}

// Sets every notch of the plot. If it has none, one is cut as near to the place as can be. Returns
// false if there's nowhere for it.
pub fn set_outlets(
  edit farm: Farm,
  plot: Plot,
  sill: Sill,
  near: Vec2,
  permit: Permit = anything,
) -> ignorable Bool {
  claim farm.crops == old farm.crops and permit.covers(old farm, farm)
  claim result or downhill_sites(old farm, plot).is_empty()

  var chosen = outlets(farm, plot)
  if chosen.is_empty() {
    site = downhill_sites(farm, plot).min_by(cell => lattice.distance(cell, near)) else return false
    chosen.push(site)
  }

  for cell in chosen { permit.make(edit farm, cell, :notch(sill)) }
  true
}

// Where a notch would spill to the tier below. A bank that zigzags may have no room for a wide one,
// and then a narrow one has to do.
pub fn downhill_sites(farm: Farm, plot: Plot) -> List<Cell> {
  claim every cell in result { farm.works.roles[cell] is :bank }

  banks = rim(farm, plot).filter(cell => farm.works.roles[cell] is :bank)
  wide = banks.filter(
    cell => can_cut(farm, cell) and neighbors(cell).any(next => floor_height(next) < plot.level)
  )

  if wide.is_empty() { banks.filter(cell => can_cut_narrowly(farm, cell)) } else { wide }
}

// It has a way out, and takes no flank from another notch.
fn can_cut_narrowly(farm: Farm, bank: Cell) -> Bool {
  around = neighbors(bank)
  around.any(next => farm.land.ground[next] < floor_height(bank))
    and around.count(next => farm.land.ground[next] >= floor_height(bank) + lowest_bank) >= 2
    and not around.any(next => farm.works.roles[next] is :notch(_))
}
