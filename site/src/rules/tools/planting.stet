// Plant sows the part of its circle that's in the field under the hand.
import shading { Vec2 }
import ../farm { Farm, is_only_worked, spares_rice }
import ../lattice { Cell }
import ../permit { Permit }
import ../tools { Snag, crop_radius }

pub type Planting { has_worked: Bool = false }

// Someone else may have changed a bank since the last survey, so there's a new one.
pub fn press(edit farm: Farm, at: Vec2, permit: Permit) -> Planting {
  claim is_only_worked(old farm, farm) and spares_rice(old farm, farm)
  claim permit.covers(old farm, farm)

  farm.survey()
  var planting = Planting {}
  planting.move(edit farm, at, permit)
  planting
}

// Seedlings don't stray over a bank, or the next field would get a crop of two ages.
pub fn Planting.move(edit self, edit farm: Farm, to: Vec2, permit: Permit) {
  proved require farm.is_surveyed()
  claim farm.is_surveyed() and permit.covers(old farm, farm)
  claim is_only_worked(old farm, farm) and spares_rice(old farm, farm)

  under_hand =
    lattice.within(2, to).first_where(cell => farm.works.roles[cell] is :floor) else return
  plot = farm.plot_at(under_hand) else return
  reached = lattice.within(crop_radius, to).filter(cell => plot.cells.has(cell))
  if reached.count(cell => permit.plant(edit farm, cell)) > 0 { @has_worked = true }
}

// There's nothing to say of a cell that's already planted.
pub fn Planting.snag(self, farm: Farm, under_hand: Cell) -> Snag? {
  if @has_worked { return none }
  if not farm.is_in_field(under_hand) { return :no_field }
  if farm.crops[under_hand] is none { :no_water } else { none }
}
