// Unmake puts the slope in its circle back as it was.
import shading { Vec2 }
import ../farm { Farm }
import ../lattice
import ../permit { Permit }
import ../tools { Snag, unmake_radius }
import ./earthwork { Earthwork }

pub type Unmaking { earthwork: Earthwork }

pub fn press(edit farm: Farm, at: Vec2, permit: Permit) -> Unmaking {
  var unmaking = Unmaking { earthwork: Earthwork(:wild) }
  unmaking.move(edit farm, at, permit)
  unmaking
}

pub fn Unmaking.move(edit self, edit farm: Farm, to: Vec2, permit: Permit) {
  @earthwork.make(edit farm, lattice.within(unmake_radius, to), permit)
}

pub fn Unmaking.complete(edit self, edit farm: Farm, permit: Permit) {
  @earthwork.complete(edit farm, permit)
}

pub fn Unmaking.snag(self) -> Snag? { @earthwork.snag() }
