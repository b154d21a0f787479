// Ditch digs along the hand's path.
import shading { Vec2 }
import ../farm { Farm }
import ../hill
import ../lattice
import ../tools { Snag }

// The bed never rises as it's drawn, so that water will follow it.
pub type Ditching { bed: Int = Int.max_value(), has_worked: Bool = false }

pub fn press(edit farm: Farm, at: Vec2) -> Ditching {
  var ditching = Ditching {}
  ditching.move(edit farm, at)
  ditching
}

pub fn Ditching.move(edit self, edit farm: Farm, to: Vec2) {
  @bed = min(@bed, hill.heights[lattice.nearest(to)] - hill.meter / 2)
  if lattice.within(0.9, to).count(cell => farm.dig(cell, @bed)) > 0 { @has_worked = true }
}

pub fn Ditching.snag(self) -> Snag? {
  if @has_worked { none } else { :cannot_dig }
}
