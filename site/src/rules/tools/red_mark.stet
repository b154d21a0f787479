// A broken plot has a red mark on one of its flaws, and a press of Bank or the hoe there mends that
// cell.
import ../farm { Farm, is_only_worked }
import ../fields
import ../hoe { buries_nothing, spares_level_floors }
import ../lattice { Cell }
import ../permit { Permit }

// Like the mark that's drawn, it goes by the last survey.
pub fn is_on(farm: Farm, cell: Cell) -> Bool { farm.plots.any(plot => plot.flaw == cell) }

// This comes after the tool's usual work, which may miss the marked cell. A floor is leveled, and
// anything else is banked.
pub fn mend(edit farm: Farm, cell: Cell, permit: Permit) {
  claim is_only_worked(old farm, farm) and permit.covers(old farm, farm)
  claim farm.crops == old farm.crops and spares_level_floors(old farm, farm)
  claim (old farm).works.roles[cell] is :notch(_) or buries_nothing(old farm.works, farm.works)

  if farm.land.heap == 0 or not fields.is_flaw(farm.land, farm.works, cell) { return }
  permit.make(edit farm, cell, if farm.works.roles[cell] is :floor { :floor } else { :bank })
}
