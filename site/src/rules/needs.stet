// How a plot is doing as a whole, and what it needs next. This only advises. The rice itself goes
// by the water in its own cell.
import shading { Vec2 }
import ./chores { Chore, Chores }
import ./farm { Farm }
import ./fields { Plot }
import ./lattice { Cell }
import ./notches
import ./rice { Rice, Stage, suits }
import ./works { Sill }

pub type Need =
  | mending
  | widening
  | notching
  | flooding
  | planting
  | more_water
  | less_water
  | evening_out
  | time
  | reaping

// `laggard` is a plant that nine in ten of the others have kept up with, so that changing the water
// when it's ready strands few of them. `depth` is for the plants at its stage, and in an empty plot
// is the average. `misfits` counts the plants that are at a wrong depth for their own stage.
pub data Condition {
  area: Size,
  depth: Int,
  planted: Size,
  misfits: Size,
  has_ripe_misfit: Bool,
  laggard: Rice?,
  need: Need,
  is_staked: Bool,
}

table chore_for(need: Need) -> Chore? {
  :mending                                        => Chore.mend
  :planting                                       => Chore.plant
  :reaping                                        => Chore.reap
  :notching or :more_water or :less_water         => Chore.set_notches
  :widening or :flooding or :evening_out or :time => none
}

// The villagers are helping, but this isn't theirs to see to.
pub fn Condition.is_left_to_player(self, is_helping: Bool, chores: Chores) -> Bool {
  claim result
    == (is_helping
      and (@is_staked
        or (@need is :mending and not chores.mend)
        or (@need is :planting and not chores.plant)
        or (@need is :reaping and not chores.reap)
        or (@need is :notching | :more_water | :less_water and not chores.set_notches)))

  is_helping and (@is_staked or (chore_for(@need) is some(chore) and not chores.has(chore)))
}

spec fn count_plants(farm: Farm, plot: Plot) -> Int {
  plot.cells.keys().count(cell => farm.crops[cell] is not none)
}

// These will weaken at the next beat, if the water stays as it is.
spec fn count_unsuited(farm: Farm, plot: Plot) -> Int {
  plot.cells.keys()
    .count(cell => farm.crops[cell] is some(rice) and not suits(rice, farm.land.water[cell]))
}

spec fn is_all_ripe(farm: Farm, plot: Plot) -> Bool {
  every cell in plot.cells {
    if farm.crops[cell] is some(rice) { rice.growth == 180 }
  }
}

pub fn condition(farm: Farm, plot: Plot) -> Condition {
  claim (result.need is :mending) == not plot.is_field()
  claim result.is_staked == any flag in farm.flags { plot.cells.has(flag) }

  // Nothing but mending comes before a crop that's all ripe.
  claim if plot.is_field() and count_plants(farm, plot) > 0 and is_all_ripe(farm, plot) {
    result.need is :reaping
  }

  // Nobody is told to raise or lower a notch where the water has no way downhill.
  claim if result.need is :more_water | :less_water { not notches.is_landlocked(farm, plot) }

  // A crop is never left to itself while over a tenth of it is at a wrong depth.
  claim if result.need is :time { count_unsuited(farm, plot) * 10 <= count_plants(farm, plot) }
  claim if result.need is :evening_out {
    count_unsuited(farm, plot) * 10 > count_plants(farm, plot)
  }

  claim result.planted == count_plants(farm, plot) and result.misfits == count_unsuited(farm, plot)

  cells = plot.cells.keys()
  crop = youngest_first(farm, plot)
  laggard: Rice? = crop.get(crop.size / 10)
  depth = match laggard {
    some(rice) => depth_under(farm, cells, rice.stage())
    none => cells.sum(cell => Int(farm.land.water[cell])) / cells.size
  }

  misfits = misfit_cells(farm, plot)
  has_ripe_misfit = misfits.any(cell => farm.crops[cell]?.is_ripe() == true)
  need = if not plot.is_field() {
    Need.mending
  } else if laggard?.is_ripe() == true {
    Need.reaping
  } else if not notches.has_way_downhill(farm, plot) {
    if notches.downhill_sites(farm, plot).is_empty() { Need.widening } else { Need.notching }
  } else {
    need_of_crop(laggard, depth, misfits.size * 10 > crop.size)
  }

  Condition {
    area: cells.size,
    depth,
    planted: crop.size,
    misfits: misfits.size,
    has_ripe_misfit,
    laggard,
    need,
    is_staked: farm.is_staked(plot),
  }
}

fn youngest_first(farm: Farm, plot: Plot) -> List<Rice> {
  claim result.size == count_plants(farm, plot)
  claim if is_all_ripe(farm, plot) {
    every rice in result { rice.growth == 180 }
  }

  plot.cells.keys().filter_map(cell => farm.crops[cell]).sorted_by(rice => rice.growth)
}

fn misfit_cells(farm: Farm, plot: Plot) -> List<Cell> {
  claim result.size == count_unsuited(farm, plot)

  plot.cells.keys().filter(cell => is_misfit(farm, cell))
}

fn is_misfit(farm: Farm, cell: Cell) -> Bool {
  farm.crops[cell] is some(rice) and rice.stage().fit(farm.land.water[cell]) is not :right
}

// Water stands deeper far from a notch. So this is the usual depth under the plants of this stage,
// unless over a tenth of them are too deep or too shallow, and then it's theirs.
fn depth_under(farm: Farm, cells: [Cell], stage: Stage) -> Int {
  planted = cells.filter(cell => farm.crops[cell]?.stage() == stage)
  depths = planted.map(cell => Int(farm.land.water[cell])).sorted()
  tenth = depths.size / 10
  (low, high) = (depths[tenth], depths[depths.size - 1 - tenth])
  if stage.fit(high) is :too_deep { return high }
  if stage.fit(low) is :too_shallow { low } else { depths[depths.size / 2] }
}

fn need_of_crop(crop: Rice?, depth: Int, is_uneven: Bool) -> Need {
  rice = crop else return match Stage.seedling.fit(depth) {
    :too_shallow => :flooding
    :right => :planting
    :too_deep => :less_water
  }

  match rice.stage().fit(depth) {
    :too_shallow => :more_water
    :right => if is_uneven { :evening_out } else { :time }
    :too_deep => :less_water
  }
}

fn finds_site(take farm: Farm, plot: Plot, sill: Sill, near: Vec2) -> Bool {
  notches.set_outlets(edit farm, plot, sill, near)
}

// A notch is asked for only where the tool, used anywhere in that field, finds a place to cut one.
pub proof fn asks_for_no_impossible_notch(farm: Farm, plot: Plot, sill: Sill, near: Vec2) {
  claim if condition(farm, plot) returns advice
      and finds_site(farm, plot, sill, near) returns is_found {
    advice.need is not :notching or is_found
  }
}
