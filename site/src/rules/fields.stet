// Recognizing fields. Being hoed doesn't make ground a field. That depends on how high the earth
// really stands, in it and all around it.
import ./hill { mm }
import ./land { Land }
import ./lattice { Cell, cell_count, neighbors }
import ./works { Works, floor_height }

// A bank that's worn lower than this no longer counts.
pub const lowest_bank = 210 * mm

// A floor still counts as level under this much silt.
pub const deepest_silt = 12 * mm

// A stretch of hoed ground, whose floor should be at the height `level`. It's a field if it has no
// flaw, which is a cell where the floor isn't level or the bank doesn't hold.
// `first_cell` is the farthest of its cells, and serves to name it.
pub type Plot {
  pub readonly first_cell: Cell,
  pub readonly cells: Set<Cell>,
  pub readonly level: Int,
  pub readonly flaw: Cell?,
}

pub fn Plot.is_field(self) -> Bool { @flaw is none }

// The floor is level, and every way out of it is over a bank or through a notch. A notch is no
// lower than the floor, and has bank standing on two sides, so a wide gap doesn't pass for one.
pub spec fn is_enclosed(land: Land, works: Works, cells: Set<Cell>, level: Int) -> Bool {
  every cell in cells {
    level <= land.ground[cell] <= level + 12 * mm and every next in neighbors(cell) {
      cells.has(next)
        or land.ground[next] >= level + 210 * mm
        or (works.roles[next] is :notch(_)
          and land.ground[next] >= level
          and neighbors(next).count(side => land.ground[side] >= level + 210 * mm) >= 2)
    }
  }
}

// The plot is one whole stretch of hoed ground, and is a field exactly when it's enclosed.
pub spec fn Plot.is_true_to(self, land: Land, works: Works) -> Bool {
  works.is_stretch(@cells, @first_cell)
    and @level == floor_height(@first_cell)
    and @is_field() == is_enclosed(land, works, @cells, @level)
}

// The plots are all true, and each hoed cell is in just one of them.
pub spec fn is_survey(land: Land, works: Works, plots: [Plot]) -> Bool {
  (every plot in plots { plot.is_true_to(land, works) })
    and (every cell in 0..cell_count {
      if works.roles[cell] is :floor {
        any plot in plots { plot.cells.has(cell) }
      }
    })
    and are_apart(plots)
}

pub spec fn are_apart(plots: [Plot]) -> Bool {
  every later in 0..plots.size {
    every earlier in 0..later {
      every cell in plots[later].cells { not plots[earlier].cells.has(cell) }
    }
  }
}

pub fn survey(land: Land, works: Works) -> List<Plot> {
  claim is_survey(land, works, result)

  var plots = List<Plot>(), is_seen = List.filled(cell_count, false)
  for start in 0..cell_count {
    invariant is_seen.size == cell_count
    invariant every plot in plots { plot.is_true_to(land, works) }
    invariant every cell: Cell {
      is_seen[cell] == any plot in plots { plot.cells.has(cell) }
    }

    invariant every cell in 0..start { is_seen[cell] or works.roles[cell] is not :floor }
    invariant are_apart(plots)

    if is_seen[start] or works.roles[start] is not :floor { continue }

    (cells, level) = (works.floor_at(start), floor_height(start))
    prove every plot in plots {
      every cell in cells { not plot.cells.has(cell) }
    }

    spec was_seen = is_seen
    for cell in cells { is_seen[cell] = true }
    prove every cell: Cell { is_seen[cell] == (was_seen[cell] or cells.has(cell)) }
    flaw = find_flaws(land, works, cells, level, only_first: true).first()
    plots.push(Plot { first_cell: start, cells, level, flaw })
  }

  plots
}

// All of the plot's flaws, as the ground stands now.
pub fn Plot.all_flaws(self, land: Land, works: Works) -> List<Cell> {
  find_flaws(land, works, @cells, @level)
}

// A flaw is floor that isn't level, or a cell beside it that doesn't hold. The first that's found
// gets the red mark, so a change to this order would move it.
fn find_flaws(
  land: Land,
  works: Works,
  cells: Set<Cell>,
  level: Int,
  only_first: Bool = false,
) -> List<Cell> {
  claim result.is_empty() == is_enclosed(land, works, cells, level)

  var found = List<Cell>()
  for cell in cells {
    invariant found.is_empty() or not is_enclosed(land, works, cells, level)
    invariant not found.is_empty() or every done in cells {
      _rest.has(done)
        or (is_level(land, done, level)
          and every next in neighbors(done) { cells.has(next) or holds(land, works, next, level) })
    }

    if not is_level(land, cell, level) { found.push(cell) }
    for next in neighbors(cell) {
      if not cells.has(next) and not holds(land, works, next, level) { found.push(next) }
    }

    if only_first and not found.is_empty() { return found[..1] }
  }

  found
}

pub fn is_level(land: Land, floor: Cell, level: Int) -> Bool {
  0 <= land.ground[floor] - level <= deepest_silt
}

fn holds(land: Land, works: Works, rim: Cell, level: Int) -> Bool {
  if land.ground[rim] >= level + lowest_bank { return true }
  if works.roles[rim] is not :notch(_) or land.ground[rim] < level { return false }
  neighbors(rim).count(side => land.ground[side] >= level + lowest_bank) >= 2
}

// The cell borders a floor, and doesn't hold its water in.
pub fn is_gap(land: Land, works: Works, cell: Cell) -> Bool {
  works.roles[cell] is not :floor
    and neighbors(cell)
      .any(next => works.roles[next] is :floor and not holds(land, works, cell, floor_height(next)))
}

// The cell is a gap, or is floor that isn't level.
pub fn is_flaw(land: Land, works: Works, cell: Cell) -> Bool {
  if works.roles[cell] is not :floor { return is_gap(land, works, cell) }
  not is_level(land, cell, floor_height(cell))
}

fn spilled(take land: Land, from: Cell, to: Cell, most: Size) -> Size {
  require from != to
  proved require neighbors(from).has(to)

  land.spill(from, to, most)
}

// A field doesn't leak. Water that's as deep as rice ever wants can't spill out except at a notch.
pub proof fn is_watertight(land: Land, works: Works, plot: Plot, from: Cell, to: Cell, most: Size) {
  require is_enclosed(land, works, plot.cells, plot.level)
  require plot.cells.has(from) and neighbors(from).has(to) and not plot.cells.has(to)
  require land.water[from] <= 190 * mm and works.roles[to] is not :notch(_)
  claim if spilled(land, from, to, most) returns amount { amount == 0 }
}
