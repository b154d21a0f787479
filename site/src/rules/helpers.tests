import shading { vec2 }
import ./farm { Farm }
import ./fields { Plot }
import ./hill { mm }
import ./hoe { Stroke }
import ./lattice { Cell }
import ./notches
import ./weather { ticks_per_second }
import ./works { Sill }

// Carves a field across the stream, and returns a cell in the middle of it.
pub fn terrace(edit farm: Farm, tier: Int) -> Cell {
  middle = hoe.middle_of_tier(tier, vec2(54, 52 - F32(tier) * 5)) else panic("the tier is near")
  var stroke = Stroke(farm.works, middle)
  for x in -6..=6 {
    stroke.carve(edit farm, lattice.center(middle) + vec2(F32(x), 0))
  }

  farm.survey()
  middle
}

pub fn plot_at(farm: Farm, cell: Cell) -> Plot { farm.plot_at(cell) else panic("no plot here") }

pub fn set_sill(edit farm: Farm, cell: Cell, sill: Sill) {
  notches.set_outlets(edit farm, plot_at(farm, cell), sill, lattice.center(cell))
}

pub fn run(edit farm: Farm, seconds: Int) {
  for _ in 0..seconds * ticks_per_second { farm.tick() }
}

// The least and the greatest depth in the plot, in millimeters.
pub fn depths(farm: Farm, cell: Cell) -> (Int, Int) {
  all = plot_at(farm, cell).cells.keys().map(each_cell => farm.land.water[each_cell] / mm).sorted()
  (all[0], all[all.size - 1])
}
