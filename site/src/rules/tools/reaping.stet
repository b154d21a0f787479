// Reap takes the ripe rice in its circle. The player's press in a ready field also takes all that's
// ripe there.
import shading { Vec2 }
import ../farm { Farm, is_only_worked }
import ../lattice { Cell }
import ../needs
import ../permit { Permit }
import ../tools { Snag, crop_radius }

pub type Reaping { has_worked: Bool }

// The card is read before anything is taken, since reaping the circle could change what it says.
pub fn press(edit farm: Farm, at: Vec2, permit: Permit) -> Reaping {
  claim is_reaped_by_press(old farm, farm, at, permit)

  field = if permit.can_clear_fields { ready_floor(farm, lattice.nearest(at)) } else { [] }
  Reaping { has_worked: reap(edit farm, lattice.within(crop_radius, at) + field, permit) }
}

pub fn Reaping.move(edit self, edit farm: Farm, to: Vec2, permit: Permit) {
  if reap(edit farm, lattice.within(crop_radius, to), permit) { @has_worked = true }
}

pub fn Reaping.snag(self, farm: Farm, under_hand: Cell) -> Snag? {
  if @has_worked { return none }
  if farm.is_in_field(under_hand) { :not_ripe } else { :no_field }
}

// The floor of the pressed cell's field if its card says that it's ready to reap, and otherwise
// nothing. Like the card, it goes by the last survey.
fn ready_floor(farm: Farm, pressed: Cell) -> List<Cell> {
  claim every cell: Cell { result.has(cell) == share_ready_field(farm, pressed, cell) }

  plot = farm.plot_at(pressed) else return []
  if needs.condition(farm, plot).need is :reaping { plot.cells.keys() } else { [] }
}

fn reap(edit farm: Farm, cells: [Cell], permit: Permit) -> Bool {
  claim is_only_worked(old farm, farm) and permit.covers(old farm, farm)
  claim every cell: Cell {
    is_taken = cells.has(cell)
      and is_ripe_at(old farm, cell)
      and permit.chores.reap
      and not permit.bars(cell)
    farm.crops[cell] == if is_taken { none } else { (old farm).crops[cell] }
  }

  cells.count(cell => permit.reap(edit farm, cell)) > 0
}

spec fn is_ripe_at(farm: Farm, cell: Cell) -> Bool {
  farm.crops[cell] is some(rice) and rice.growth == 180
}

// The two cells are in one plot, and its card says that it's ready to reap.
spec fn share_ready_field(farm: Farm, pressed: Cell, cell: Cell) -> Bool {
  any plot in farm.plots {
    plot.cells.has(pressed)
      and plot.cells.has(cell)
      and needs.condition(farm, plot).need is :reaping
  }
}

// A press of Reap takes the ripe rice that's in the circle, or in the ready field that was pressed,
// as far as the permit allows. Every other plant is as it was.
pub spec fn is_reaped_by_press(before: Farm, after: Farm, at: Vec2, permit: Permit) -> Bool {
  every cell: Cell {
    is_reached = lattice.within(crop_radius, at).has(cell)
      or (permit.can_clear_fields and share_ready_field(before, lattice.nearest(at), cell))
    is_taken =
      is_reached and is_ripe_at(before, cell) and permit.chores.reap and not permit.bars(cell)
    after.crops[cell] == if is_taken { none } else { before.crops[cell] }
  }
}

// Outside the circle, every plot but the one that was pressed has all of its rice.
pub spec fn spares_other_plots(before: Farm, after: Farm, at: Vec2) -> Bool {
  every plot in before.plots {
    plot.cells.has(lattice.nearest(at)) or every cell in plot.cells {
      lattice.within(crop_radius, at).has(cell) or after.crops[cell] == before.crops[cell]
    }
  }
}
