// The hoe carves a field along the hand's path, and mends a red mark that it's pressed on.
import shading { Vec2 }
import ../farm { Farm, is_only_worked }
import ../fields
import ../hoe { Stroke, buries_nothing, spares_level_floors }
import ../lattice { Cell }
import ../permit { Permit }
import ../tools { Snag }
import ./red_mark

// `marked` is the cell that was pressed, if it had a red mark.
pub type Hoeing { stroke: Stroke, marked: Cell?, has_worked: Bool }

pub fn press(edit farm: Farm, at: Vec2, permit: Permit) -> Hoeing {
  claim is_only_worked(old farm, farm) and permit.covers(old farm, farm)
  claim farm.crops == old farm.crops and spares_level_floors(old farm, farm)
  claim buries_nothing(old farm.works, farm.works)

  start = lattice.nearest(at)
  is_on_mark = red_mark.is_on(farm, start)
  var stroke = Stroke(farm.works, start)
  has_worked = stroke.carve(edit farm, at, permit: permit)
  if not is_on_mark { return Hoeing { stroke, marked: none, has_worked } }

  // The hoe never banks over a notch.
  if farm.works.roles[start] is not :notch(_) { red_mark.mend(edit farm, start, permit) }
  Hoeing { stroke, marked: start, has_worked: true }
}

pub fn Hoeing.move(edit self, edit farm: Farm, to: Vec2, permit: Permit) {
  if @stroke.carve(edit farm, to, permit: permit) { @has_worked = true }
}

pub fn Hoeing.snag(self, farm: Farm) -> Snag? {
  // This comes first, since no amount of earth would help.
  if @marked is some(cell)
      and farm.works.roles[cell] is :notch(_)
      and fields.is_flaw(farm.land, farm.works, cell) {
    return :needs_bank
  }

  if not @has_worked { return :cannot_dig }
  if farm.land.heap == 0 { :no_earth } else { none }
}
