// How a plot is doing as a whole, and what it needs next. This only advises. The rice itself goes
// by the water in its own cell.
import ./farm { Farm }
import ./fields { Plot }
import ./notches
import ./rice { Rice, Stage }

pub type Need = mending | notching | flooding | planting | more_water | less_water | time | reaping

// `depth` is the average. `laggard` is a plant that nine in ten of the others have kept up with, so
// that changing the water when it's ready strands few of them.
pub data Condition { area: Size, depth: Int, planted: Size, laggard: Rice?, need: Need }

pub fn condition(farm: Farm, plot: Plot) -> Condition {
  cells = plot.cells.keys()
  depth = cells.sum(cell => Int(farm.land.water[cell])) / cells.size
  crop = cells.filter_map(cell => farm.crops[cell]).sorted_by(rice => rice.growth)
  laggard: Rice? = crop.get(crop.size / 10)
  need = if not plot.is_field() {
    Need.mending
  } else if notches.outlets(farm, plot).is_empty() {
    Need.notching
  } else {
    need_of_crop(laggard, depth)
  }

  Condition { area: cells.size, depth, planted: crop.size, laggard, need }
}

fn need_of_crop(crop: Rice?, depth: Int) -> Need {
  rice = crop else return match Stage.seedling.fit(depth) {
    :too_shallow => :flooding
    :right => :planting
    :too_deep => :less_water
  }

  if rice.is_ripe() { return :reaping }

  match rice.stage().fit(depth) {
    :too_shallow => :more_water
    :right => :time
    :too_deep => :less_water
  }
}
