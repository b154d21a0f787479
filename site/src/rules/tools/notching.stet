// The three notch tools do all of their work at the press.
import shading { Vec2 }
import ../farm { Farm }
import ../lattice { Cell }
import ../notches
import ../permit { Permit }
import ../tools { Snag }
import ../works { Sill }

pub type Notching { pub readonly sill: Sill, began_in_field: Bool, has_worked: Bool }

pub fn press(edit farm: Farm, sill: Sill, at: Vec2, permit: Permit) -> Notching {
  began_in_field = farm.is_in_field(lattice.nearest(at))
  Notching { sill, began_in_field, has_worked: notch(edit farm, sill, at, permit) }
}

// On a notch, this sets that one. On a bank it cuts another, and in a field it sets them all.
fn notch(edit farm: Farm, sill: Sill, at: Vec2, permit: Permit) -> Bool {
  claim farm.crops == old farm.crops

  if farm.plot_at(lattice.nearest(at)) is some(plot) {
    return notches.set_outlets(edit farm, copy plot, sill, at, permit: permit)
  }

  site = notches.notch_near(farm, at, permit) else notches.site_near(farm, at) else return false
  permit.make(edit farm, site, :notch(sill))
  true
}

pub fn Notching.snag(self, farm: Farm, under_hand: Cell) -> Snag? {
  if @has_worked {
    return if farm.land.heap == 0 { :no_earth } else { none }
  }

  // A press in a field searched all of its bank, so it doesn't matter where the hand slipped to.
  if @began_in_field { return :nowhere_to_spill }
  if farm.works.roles[under_hand] is :floor | :bank { :no_room_for_notch } else { :no_field }
}
