// What the player's tools do as they're pressed and dragged over the hill.
import shading { Vec2 }
import ./farm { Farm, is_only_worked, spares_rice }
import ./fields
import ./hill
import ./hoe { Stroke }
import ./lattice { Cell }
import ./needs
import ./notches
import ./permit { Permit, anything }
import ./works { Role, Sill, is_workable }

pub type Tool = hoe | notch(Sill) | plant | reap | bank | ditch | unmake | stake

// Only these can destroy rice that's still growing.
pub spec fn Tool.can_uproot(self) -> Bool { self is :bank | :unmake }

// These two mend the cell under a red mark.
pub fn Tool.can_mend(self) -> Bool { self is :bank | :hoe }

// Villagers never use these two, so no permit limits them.
pub spec fn Tool.needs_no_permit(self) -> Bool { self is :ditch | :stake }

// Why a use of a tool didn't do what it's for.
pub type Snag =
  | cannot_dig
  | needs_bank
  | no_earth
  | no_field
  | no_floor
  | no_water
  | not_ripe
  | no_room_for_notch
  | nowhere_to_spill

pub const crop_radius: F32 = 4.5
pub const unmake_radius: F32 = 2.5

// One use of a tool, from the press until it's let go. A ditch's bed never rises as it's drawn, so
// that water will follow it. `unfinished` has the cells for which Bank or Unmake lacked the earth.
// `flaw` is the marked cell on which Bank or the hoe was pressed.
pub type Gesture {
  pub readonly tool: Tool,
  at: Vec2,
  pub readonly stroke: Stroke,
  is_mending: Bool,
  began_in_field: Bool,
  flaw: Cell?,
  ditch_bed: Int = Int.max_value(),
  unfinished: Map<Cell, Role> = Map(),
  has_worked: Bool = false,
}
  claim @unfinished.is_empty() or @tool.can_uproot()

// No earth, water or rice has changed.
pub spec fn is_undisturbed(before: Farm, after: Farm) -> Bool {
  after.land == before.land
    and after.works == before.works
    and after.crops == before.crops
    and after.harvested_grams == before.harvested_grams
}

spec fn is_ripe_at(farm: Farm, cell: Cell) -> Bool {
  farm.crops[cell] is some(rice) and rice.growth == 180
}

// The two cells are in one plot, and its card says that it's ready to reap.
spec fn share_ready_field(farm: Farm, pressed: Cell, cell: Cell) -> Bool {
  any plot in farm.plots {
    plot.cells.has(pressed)
      and plot.cells.has(cell)
      and needs.condition(farm, plot).need is :reaping
  }
}

// A press of Reap takes the ripe rice that's in the circle, or in the ready field that was pressed,
// as far as the permit allows. Every other plant is as it was.
spec fn is_reaped_by_press(before: Farm, after: Farm, at: Vec2, permit: Permit) -> Bool {
  every cell: Cell {
    is_reached = lattice.within(crop_radius, at).has(cell)
      or (permit.can_clear_fields and share_ready_field(before, lattice.nearest(at), cell))
    is_taken =
      is_reached and is_ripe_at(before, cell) and permit.chores.reap and not permit.bars(cell)
    after.crops[cell] == if is_taken { none } else { before.crops[cell] }
  }
}

// Outside the circle, every plot but the one that was pressed has all of its rice.
spec fn spares_other_plots(before: Farm, after: Farm, at: Vec2) -> Bool {
  every plot in before.plots {
    plot.cells.has(lattice.nearest(at)) or every cell in plot.cells {
      lattice.within(crop_radius, at).has(cell) or after.crops[cell] == before.crops[cell]
    }
  }
}

pub fn Gesture.new(edit farm: Farm, tool: Tool, at: Vec2, permit: Permit = anything) -> Gesture {
  claim is_only_worked(old farm, farm) and result.tool == tool
  claim spares_rice(old farm, farm)
    or tool is :unmake
    or (tool is :bank and (old farm).works.roles[lattice.nearest(at)] is :floor)

  claim tool is not :stake or is_undisturbed(old farm, farm)
  claim permit.covers(old farm, farm) or tool.needs_no_permit()
  claim tool is not :reap or is_reaped_by_press(old farm, farm, at, permit)
  claim tool is not :reap or spares_other_plots(old farm, farm, at)

  // A bank that's begun at a notch or a breach builds up the old bank, and doesn't stray into the
  // field. But where the bank is missing altogether, a new one is drawn.
  start = lattice.nearest(at)
  is_missing =
    farm.works.roles[start] is :wild | :ditch and fields.is_gap(farm.land, farm.works, start)
  is_breached = lattice.within(2.5, at).any(cell => farm.is_worn(cell) and not permit.bars(cell))
  is_mending = not is_missing and (is_breached or notch_near(farm, at, permit) is not none)
  began_in_field = farm.is_in_field(start)
  is_marked = tool.can_mend() and farm.plots.any(plot => plot.flaw == start)
  is_sunken = is_marked and farm.works.roles[start] is :floor
  flaw: Cell? = if is_marked { start } else { none }
  stroke = Stroke(farm.works, start)
  var gesture = Gesture { tool, at, is_mending, began_in_field, flaw, stroke }
  if tool is :bank
      and is_mending
      and not is_sunken
      and not is_breached
      and notch_near(farm, at, permit) is some(cell) {
    permit.make(edit farm, cell, :bank)
  }

  if tool is :plant { farm.survey() }
  gesture.has_worked = match tool {
    :notch(sill) => notch(edit farm, sill, at, permit)
    :stake => farm.toggle_stake(start)
    :reap => press_reap(edit farm, at, permit)
    :bank if is_sunken => true
    else => gesture.work(edit farm, permit) or is_marked
  }

  if is_marked { mend_flaw(edit farm, tool, start, permit) }
  farm.survey()
  gesture
}

// The tool works all along the way, however quickly the hand moved. Cells that don't touch come
// within 0.58 of each other, so no step is longer than 0.5.
pub fn Gesture.drag(edit self, edit farm: Farm, to: Vec2, permit: Permit = anything) {
  claim is_only_worked(old farm, farm) and @tool == old @tool
  claim spares_rice(old farm, farm) or @tool.can_uproot()
  claim @tool is not :stake or is_undisturbed(old farm, farm)
  claim permit.covers(old farm, farm) or @tool.needs_no_permit()

  // Someone else may have changed a bank since the last move.
  if @tool is :plant { farm.survey() }

  from = @at
  steps = ((to - from).length() * 2).ceil().to_int_clamped(0, 400)
  for step in 1..=steps {
    @at = from.mix(to, F32(step) / F32(steps))
    if @work(edit farm, permit) { @has_worked = true }
  }
}

pub fn Gesture.finish(self, edit farm: Farm, permit: Permit = anything) -> Snag? {
  claim is_only_worked(old farm, farm) and spares_rice(old farm, farm)
  claim @tool.can_uproot()
    or (is_undisturbed(old farm, farm) and identical(farm.flags, old farm.flags))
  claim permit.covers(old farm, farm)

  // Later cells may have given the earth that earlier ones lacked.
  var is_short = farm.land.heap == 0 and (@tool is :hoe | :notch(_) or @flaw is not none)
  for cell, role in @unfinished {
    if farm.works.roles[cell] != role { continue }
    permit.make(edit farm, cell, role)
    if farm.shortfall(cell) > 0 { is_short = true }
  }

  farm.survey()
  if @tool is :hoe
      and @flaw is some(flaw)
      and farm.works.roles[flaw] is :notch(_)
      and fields.is_flaw(farm.land, farm.works, flaw) {
    return :needs_bank
  }

  if @has_worked {
    return if is_short { :no_earth } else { none }
  }

  cell = lattice.nearest(@at)
  if @tool is :hoe | :bank | :ditch | :unmake { return :cannot_dig }
  if @tool is :stake { return :no_floor }
  if @tool is :notch(_) and @began_in_field { return :nowhere_to_spill }
  if @tool is :notch(_) and farm.works.roles[cell] is :floor | :bank { return :no_room_for_notch }
  if not farm.is_in_field(cell) { return :no_field }
  if @tool is :reap { return :not_ripe }
  if farm.crops[cell] is none { :no_water } else { none }
}

// Returns whether there was anything here for the tool to work on.
fn Gesture.work(edit self, edit farm: Farm, permit: Permit) -> Bool {
  proved require @tool is not :plant or farm.is_surveyed()
  claim @tool is not :plant or farm.is_surveyed()
  claim is_only_worked(old farm, farm)
  claim permit.covers(old farm, farm) or @tool.needs_no_permit()
  claim spares_rice(old farm, farm)
    or @tool is :unmake
    or (@tool is :bank and (old farm).works.roles[lattice.nearest(@at)] is :floor)

  match @tool {
    :hoe => @stroke.carve(edit farm, @at, permit: permit)
    :notch(_) | :stake => false
    :plant => plant(edit farm, @at, permit)
    :reap => reap(edit farm, lattice.within(crop_radius, @at), permit)
    :bank if @is_mending => @mend(edit farm, permit)
    :bank => @make_all(edit farm, [lattice.nearest(@at)], :bank, permit)
    :ditch => {
      @ditch_bed = min(@ditch_bed, hill.heights[lattice.nearest(@at)] - hill.meter / 2)
      lattice.within(0.9, @at).count(cell => farm.dig(cell, @ditch_bed)) > 0
    }
    :unmake => @make_all(edit farm, lattice.within(unmake_radius, @at), :wild, permit)
  }
}

fn Gesture.make_all(edit self, edit farm: Farm, cells: [Cell], role: Role, permit: Permit) -> Bool {
  proved require @tool.can_uproot()

  for cell in cells {
    permit.make(edit farm, cell, role)
    if is_workable(cell) and farm.shortfall(cell) > 0 { @unfinished[cell] = role }
  }

  cells.any(is_workable)
}

// Seedlings don't stray over a bank, or the next field would get a crop of two ages.
fn plant(edit farm: Farm, at: Vec2, permit: Permit) -> Bool {
  proved require farm.is_surveyed()
  claim farm.is_surveyed()

  under_hand =
    lattice.within(2, at).first_where(cell => farm.works.roles[cell] is :floor) else return false
  plot = farm.plot_at(under_hand) else return false
  reached = lattice.within(crop_radius, at).filter(cell => plot.cells.has(cell))
  reached.count(cell => permit.plant(edit farm, cell)) > 0
}

// The card is read before anything is taken, since reaping the circle could change what it says.
fn press_reap(edit farm: Farm, at: Vec2, permit: Permit) -> Bool {
  claim is_reaped_by_press(old farm, farm, at, permit)

  field = if permit.can_clear_fields { ready_floor(farm, lattice.nearest(at)) } else { [] }
  reap(edit farm, lattice.within(crop_radius, at) + field, permit)
}

// The floor of the pressed cell's field if its card says that it's ready to reap, and otherwise
// nothing. Like the card, it goes by the last survey.
fn ready_floor(farm: Farm, pressed: Cell) -> List<Cell> {
  claim every cell: Cell { result.has(cell) == share_ready_field(farm, pressed, cell) }

  plot = farm.plot_at(pressed) else return []
  if needs.condition(farm, plot).need is :reaping { plot.cells.keys() } else { [] }
}

fn reap(edit farm: Farm, cells: [Cell], permit: Permit) -> Bool {
  claim is_only_worked(old farm, farm) and permit.covers(old farm, farm)
  claim every cell: Cell {
    is_taken = cells.has(cell)
      and is_ripe_at(old farm, cell)
      and permit.chores.reap
      and not permit.bars(cell)
    farm.crops[cell] == if is_taken { none } else { (old farm).crops[cell] }
  }

  cells.count(cell => permit.reap(edit farm, cell)) > 0
}

fn Gesture.mend(edit self, edit farm: Farm, permit: Permit) -> Bool {
  proved require @tool is :bank

  banks = lattice.within(3.5, @at).filter(cell => farm.works.roles[cell] is :bank)
  @make_all(edit farm, banks, :bank, permit)
}

// A tool's usual work may miss the marked cell. A floor is leveled and a gap is banked, but the hoe
// never banks over a notch.
fn mend_flaw(edit farm: Farm, tool: Tool, cell: Cell, permit: Permit) {
  claim is_only_worked(old farm, farm) and permit.covers(old farm, farm)
  claim farm.crops == old farm.crops and hoe.spares_level_floors(old farm, farm)
  claim tool is not :hoe or hoe.buries_nothing(old farm.works, farm.works)

  if farm.land.heap == 0 or not fields.is_flaw(farm.land, farm.works, cell) { return }
  match farm.works.roles[cell] {
    :floor => permit.make(edit farm, cell, :floor)
    :notch(_) if tool is :hoe => {}
    :notch(_) | :bank | :wild | :ditch => permit.make(edit farm, cell, :bank)
  }
}

fn notch_near(farm: Farm, at: Vec2, permit: Permit) -> Cell? {
  claim if result is some(cell) { farm.works.roles[cell] is :notch(_) }

  lattice.within(1.5, at)
    .first_where(cell => farm.works.roles[cell] is :notch(_) and not permit.bars(cell))
}

// On a notch, this sets that one. On a bank it cuts another, and in a field it sets them all.
fn notch(edit farm: Farm, sill: Sill, at: Vec2, permit: Permit) -> Bool {
  claim farm.crops == old farm.crops

  if farm.plot_at(lattice.nearest(at)) is some(plot) {
    return notches.set_outlets(edit farm, copy plot, sill, at, permit: permit)
  }

  site = notch_near(farm, at, permit) else notches.site_near(farm, at) else return false
  permit.make(edit farm, site, :notch(sill))
  true
}
