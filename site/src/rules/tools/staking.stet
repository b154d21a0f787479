// Stake sets a flag or pulls a plot's flags, and does all of its work at the press.
import shading { Vec2 }
import ../farm { Farm }
import ../lattice
import ../tools { Snag }

pub type Staking { has_worked: Bool }

pub fn press(edit farm: Farm, at: Vec2) -> Staking {
  Staking { has_worked: farm.toggle_stake(lattice.nearest(at)) }
}

pub fn Staking.snag(self) -> Snag? {
  if @has_worked { none } else { :no_floor }
}
