// Bank draws a new bank or builds up an old one, by what it's pressed on. It also closes a notch,
// and mends a red mark.
import shading { Vec2 }
import ../farm { Farm, is_only_worked, spares_rice }
import ../fields
import ../lattice { Cell }
import ../notches
import ../permit { Permit }
import ../tools { Snag }
import ./earthwork { Earthwork }
import ./red_mark

// What the press was aimed at.
type Target = open_ground | worn_bank | notch(Cell)

// `is_mark_short` is true if the press was on a red mark, and the heap is empty at the release.
pub type Banking {
  target: Target,
  earthwork: Earthwork,
  is_on_mark: Bool,
  is_mark_short: Bool = false,
}

pub fn press(edit farm: Farm, at: Vec2, permit: Permit) -> Banking {
  claim is_only_worked(old farm, farm) and permit.covers(old farm, farm)
  claim spares_rice(old farm, farm) or (old farm).works.roles[lattice.nearest(at)] is :floor

  start = lattice.nearest(at)
  var banking = Banking {
    target: target_at(farm, at, permit),
    earthwork: Earthwork(:bank),
    is_on_mark: red_mark.is_on(farm, start),
  }

  // A marked floor only wants leveling, so nothing is banked until the hand moves.
  if not (banking.is_on_mark and farm.works.roles[start] is :floor) {
    if banking.target is :notch(cell) { permit.make(edit farm, cell, :bank) }
    banking.move(edit farm, at, permit)
  }

  if banking.is_on_mark { red_mark.mend(edit farm, start, permit) }
  banking
}

// A notch comes last, so that it stays open when the bank beside it is missing or worn.
fn target_at(farm: Farm, at: Vec2, permit: Permit) -> Target {
  claim if result is :notch(cell) { farm.works.roles[cell] is :notch(_) }

  start = lattice.nearest(at)
  if farm.works.roles[start] is :wild | :ditch and fields.is_gap(farm.land, farm.works, start) {
    return :open_ground
  }

  if lattice.within(2.5, at).any(cell => farm.is_worn(cell) and not permit.bars(cell)) {
    return :worn_bank
  }

  if notches.notch_near(farm, at, permit) is some(cell) { :notch(cell) } else { :open_ground }
}

// One that began at an old bank builds that up, and doesn't stray into the field.
pub fn Banking.move(edit self, edit farm: Farm, to: Vec2, permit: Permit) {
  claim is_only_worked(old farm, farm) and permit.covers(old farm, farm)
  claim spares_rice(old farm, farm) or (old farm).works.roles[lattice.nearest(to)] is :floor

  match @target {
    :open_ground => @earthwork.make(edit farm, [lattice.nearest(to)], permit)
    :worn_bank | :notch(_) => {
      banks = lattice.within(3.5, to).filter(cell => farm.works.roles[cell] is :bank)
      @earthwork.make(edit farm, banks, permit)
    }
  }
}

pub fn Banking.complete(edit self, edit farm: Farm, permit: Permit) {
  @is_mark_short = @is_on_mark and farm.land.heap == 0
  @earthwork.complete(edit farm, permit)
}

// A red mark is always something to work on, so there only earth can be lacking.
pub fn Banking.snag(self) -> Snag? {
  if not @is_on_mark { return @earthwork.snag() }
  if @is_mark_short or @earthwork.is_short() { :no_earth } else { none }
}
