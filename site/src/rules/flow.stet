// Running water. Each side between two cells carries a current, which a difference in level speeds
// up and friction slows down. So ponds slosh and come level, and streams find their own way.
import ./hill { mm }
import ./land { Land, has_only_flowed }
import ./lattice { Cell, cell_count }

// No more than this crosses a side in one tick, which is why a notch can't keep up with a storm.
const strongest_current = 30 * mm

// The ground holds on to half of a sheet of water that's this deep, and more of a thinner one.
const clinging_depth = 15 * mm

// The current is positive if it runs from the first cell to the second.
type Side { first: Cell, second: Cell, current: F64 = 0.0 }
  claim lattice.neighbors(@first).has(@second) and lattice.neighbors(@second).has(@first)

// `brink` has the cells just off the hill. For each cell, `demand` is what its currents asked for
// in the last tick, and `outflow` is what they got.
pub type Flow {
  sides: List<Side>,
  brink: List<Cell>,
  demand: List<F64>,
  pub readonly outflow: List<F64>,
}
  claim every cell in @brink { not hill.has(cell) }

pub fn Flow.new() -> Flow {
  var sides = List<Side>(), brink = List<Cell>()
  for first in 0..cell_count {
    for second in lattice.later_neighbors(first) {
      if hill.has(first) or hill.has(second) { sides.push(Side { first, second }) }
    }

    if not hill.has(first) and lattice.neighbors(first).any(hill.has) { brink.push(first) }
  }

  still = List.filled(cell_count, 0.0)
  Flow { sides, brink, demand: still, outflow: still }
}

// The currents are at rest, but `outflow` is from a trial tick. Streams are drawn from that, and a
// hill that opens paused may wait a long time for its first tick.
pub fn Flow.over(take land: Land) -> Flow {
  var trial = Flow()
  trial.tick(edit land)
  Flow { ..Flow(), outflow: trial.outflow }
}

// All the currents are worked out before any water moves, or the pond would never settle.
pub fn Flow.tick(edit self, edit land: Land) {
  claim has_only_flowed(old land, land)

  @accelerate(land)
  @limit_to_supply(land)
  @move_water(edit land)
  for cell in @brink { land.run_off(cell) }
}

fn Side.upstream(self) -> Cell {
  if @current > 0.0 { @first } else { @second }
}

fn Side.downstream(self) -> Cell {
  if @current > 0.0 { @second } else { @first }
}

fn Flow.accelerate(edit self, land: Land) {
  @demand.fill(0.0)
  for edit side in @sides {
    fall = level(land, side.first) - level(land, side.second)
    side.current = side.current * 0.97 + fall * 0.16
    @demand[side.upstream()] += side.current.abs()
  }
}

fn level(land: Land, cell: Cell) -> F64 { F64(land.ground[cell]) + F64(land.water[cell]) }

// A cell that can't feed all of its currents shares what it has among them.
fn Flow.limit_to_supply(edit self, land: Land) {
  for edit side in @sides {
    from = side.upstream()
    depth = F64(land.water[from])
    supply = depth * depth / (depth + clinging_depth)
    if @demand[from] > supply { side.current *= supply / @demand[from] }
  }
}

fn Flow.move_water(edit self, edit land: Land) {
  @outflow.fill(0.0)
  for edit side in @sides {
    wanted = side.current.abs().to_int_clamped(0, strongest_current)
    if wanted == 0 { continue }

    from = side.upstream()
    moved = F64(land.spill(from, side.downstream(), wanted))
    side.current = if side.current > 0.0 { moved } else { -moved }
    @outflow[from] += moved
  }
}
