// What a worker may change. Tools reach over banks, so it isn't enough to choose errands with care,
// and each cell that a tool would change is checked here.
import ./chores { Chore, Chores }
import ./farm { Farm }
import ./lattice { Cell, neighbors }
import ./works { Role, Works, floor_height }

// Nothing may be changed in a cell that's `barred`. Without `can_clear_fields`, Reap takes only
// what's in its circle.
pub data Permit {
  chores: Chores = Chores {},
  barred: Set<Cell> = Set(),
  can_clear_fields: Bool = false,
}

// This is the player's.
pub const anything = Permit { can_clear_fields: true }

pub spec fn is_untouched(before: Farm, after: Farm, cell: Cell) -> Bool {
  after.works.roles[cell] == before.works.roles[cell]
    and after.land.ground[cell] == before.land.ground[cell]
    and after.crops[cell] == before.crops[cell]
    and after.flags.has(cell) == before.flags.has(cell)
}

// With Carve off there's no new floor, and with Mend off too there's no new bank. With each of the
// others off, no notch is cut or set, no seedling is planted, and nothing is harvested.
pub spec fn keeps_to(chores: Chores, before: Farm, after: Farm) -> Bool {
  (chores.reap or after.harvested_grams == before.harvested_grams) and every cell: Cell {
    (chores.plant or after.crops[cell] is none or after.crops[cell] == before.crops[cell])
      and (after.works.roles[cell] == before.works.roles[cell] or match after.works.roles[cell] {
        :floor => chores.carve
        :notch(_) => chores.set_notches
        :bank | :wild | :ditch => chores.carve or chores.mend
      })
  }
}

// No flag has been set, the barred cells are as they were, and no floor has been added to theirs.
pub spec fn Permit.covers(self, before: Farm, after: Farm) -> Bool {
  keeps_to(@chores, before, after) and every cell: Cell {
    (before.flags.has(cell) or not after.flags.has(cell))
      and (not @barred.has(cell) or is_untouched(before, after, cell))
      and if after.works.roles[cell] is :floor and before.works.roles[cell] is not :floor {
        every next in neighbors(cell) {
          not @barred.has(next) or before.works.roles[next] is not :floor
        }
      }
  }
}

spec fn Permit.bars_plot(self, plot: Set<Cell>) -> Bool {
  every cell in plot { @bars_around(cell) }
}

spec fn Permit.bars_around(self, cell: Cell) -> Bool {
  @barred.has(cell) and every next in neighbors(cell) {
    floor_height(next) != floor_height(cell) or @barred.has(next)
  }
}

pub spec fn Permit.bars_stakes(self, works: Works, flags: Set<Cell>) -> Bool {
  (every flag in flags { @barred.has(flag) }) and every plot: Set<Cell> {
    if any flag in flags { works.is_stretch(plot, flag) } { @bars_plot(plot) }
  }
}

// The villagers' permit, which bars every staked plot.
pub fn Permit.new(farm: Farm, chores: Chores) -> Permit {
  claim result.chores == chores and result.bars_stakes(farm.works, farm.flags)
  claim not result.can_clear_fields

  var permit = Permit { chores }
  permit.bar(farm.works, staked_floor(farm))
  permit
}

// The hoe mustn't do another chore on the way. Carving banks or joins any broken plot that it runs
// into, so with Mend off it keeps clear of all but the one at its own `site`. Mending widens a
// field, and that may level a notch.
pub fn Permit.for_chore(self, farm: Farm, chore: Chore, site: Cell? = none) -> Permit {
  claim every other: Chore { @chores.has(other) or not result.chores.has(other) }
  claim every cell in @barred { result.barred.has(cell) }
  claim result.can_clear_fields == @can_clear_fields

  var narrower = copy self
  if chore is :mend and not @chores.set_notches { narrower.chores.carve = false }
  if chore is :carve and not @chores.mend {
    for plot in farm.plots {
      is_own = site is some(cell) and plot.cells.has(cell)
      if not plot.is_field() and not is_own { narrower.bar(farm.works, plot.cells) }
    }
  }

  narrower
}

// This goes by the ground, since the last survey may be behind a hoe that's still at work.
fn staked_floor(farm: Farm) -> Set<Cell> {
  claim farm.works.is_set_apart(result) and every flag in farm.flags { result.has(flag) }

  var found = Set<Cell>()
  for flag in farm.flags {
    if not found.has(flag) { found.add_all(farm.works.floor_at(flag)) }
  }

  found
}

// Bars the floor and what's around it at its own level. A notch depends on the ground beside it, to
// flank it and to take its water, so that's barred too.
fn Permit.bar(edit self, works: Works, floor: Set<Cell>) {
  claim @bars_plot(floor) and @chores == old @chores
  claim @can_clear_fields == old @can_clear_fields
  claim every cell in old @barred { @barred.has(cell) }

  for cell in floor {
    invariant every done in floor { _rest.has(done) or @bars_around(done) }

    around = neighbors(cell).filter(next => floor_height(next) == floor_height(cell))
    notches = around.filter(next => works.roles[next] is :notch(_))
    @barred.add(cell)
    @barred.extend(around)
    @barred.extend(notches.flat_map(notch => ground_beside(works, notch)))
  }
}

fn ground_beside(works: Works, notch: Cell) -> List<Cell> {
  neighbors(notch)
    .filter(cell => works.roles[cell] is not :floor and floor_height(cell) == floor_height(notch))
}

pub fn Permit.bars(self, cell: Cell) -> Bool { @barred.has(cell) }

pub fn Permit.allows(self, works: Works, cell: Cell, role: Role) -> Bool {
  not @bars(cell) and match role {
    :floor => works.roles[cell] is :floor
      or (@chores.carve
        and neighbors(cell).all(next => not @bars(next) or can_border(works, next, cell)))
    :notch(_) => @chores.set_notches
    :bank | :wild | :ditch => @chores.carve or @chores.mend
  }
}

// Whether a cell will do, just as it is, for the edge of a new floor.
fn can_border(works: Works, edge: Cell, floor: Cell) -> Bool {
  match works.roles[edge] {
    :bank | :notch(_) => true
    :wild | :ditch => floor_height(edge) > floor_height(floor)
    :floor => false
  }
}

// These three do as the farm's own do, or else nothing.
pub fn Permit.make(self, edit farm: Farm, cell: Cell, role: Role) {
  claim @covers(old farm, farm)

  if @allows(farm.works, cell, role) { farm.make(cell, role) }
}

pub fn Permit.plant(self, edit farm: Farm, cell: Cell) -> Bool {
  proved require farm.is_surveyed()
  claim @covers(old farm, farm)

  @chores.plant and not @bars(cell) and farm.plant(cell)
}

pub fn Permit.reap(self, edit farm: Farm, cell: Cell) -> Bool {
  claim @covers(old farm, farm)

  @chores.reap and not @bars(cell) and farm.reap(cell)
}
