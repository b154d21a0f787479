// A use of a tool, as it's pressed and dragged over the hill. This has what all tools share. Each
// has its own file in tools/, which follows it through these steps, or those that it needs:
// - `press` does its first work, and returns what it has to remember;
// - `move` works at one more place along a drag;
// - `complete` does what's left as it's let go;
// - `snag` then says why it didn't do what it's for.
import shading { Vec2 }
import ./farm { Farm, is_only_worked, spares_rice }
import ./lattice { Cell }
import ./permit { Permit, anything }
import ./tools/banking { Banking }
import ./tools/ditching { Ditching }
import ./tools/hoeing { Hoeing }
import ./tools/notching { Notching }
import ./tools/planting { Planting }
import ./tools/reaping { Reaping, is_reaped_by_press, spares_other_plots }
import ./tools/staking { Staking }
import ./tools/unmaking { Unmaking }
import ./works { Sill }

pub type Tool = hoe | notch(Sill) | plant | reap | bank | ditch | unmake | stake

// Only these can destroy rice that's still growing.
pub spec fn Tool.can_uproot(self) -> Bool { self is :bank | :unmake }

// These two mend the cell under a red mark.
pub fn Tool.can_mend(self) -> Bool { self is :bank | :hoe }

// Villagers never use these two, so no permit limits them.
pub spec fn Tool.needs_no_permit(self) -> Bool { self is :ditch | :stake }

// Why a use of a tool didn't do what it's for.
pub type Snag =
  | cannot_dig
  | needs_bank
  | no_earth
  | no_field
  | no_floor
  | no_water
  | not_ripe
  | no_room_for_notch
  | nowhere_to_spill

pub const crop_radius: F32 = 4.5
pub const unmake_radius: F32 = 2.5

// The tool that's in hand, with what it has to remember.
type Held =
  | hoe(Hoeing)
  | notch(Notching)
  | plant(Planting)
  | reap(Reaping)
  | bank(Banking)
  | ditch(Ditching)
  | unmake(Unmaking)
  | stake(Staking)

// One use of a tool, from the press in the cell `start` until it's let go. The hand is now `at`.
pub type Gesture { pub readonly start: Cell, at: Vec2, held: Held }

pub spec fn Gesture.tool(self) -> Tool {
  match @held {
    :hoe(_) => :hoe
    :notch(use) => :notch(use.sill)
    :plant(_) => :plant
    :reap(_) => :reap
    :bank(_) => :bank
    :ditch(_) => :ditch
    :unmake(_) => :unmake
    :stake(_) => :stake
  }
}

// No earth, water or rice has changed.
pub spec fn is_undisturbed(before: Farm, after: Farm) -> Bool {
  after.land == before.land
    and after.works == before.works
    and after.crops == before.crops
    and after.harvested_grams == before.harvested_grams
}

pub fn Gesture.new(edit farm: Farm, tool: Tool, at: Vec2, permit: Permit = anything) -> Gesture {
  claim is_only_worked(old farm, farm) and result.tool() == tool
  claim spares_rice(old farm, farm)
    or tool is :unmake
    or (tool is :bank and (old farm).works.roles[lattice.nearest(at)] is :floor)

  claim tool is not :stake or is_undisturbed(old farm, farm)
  claim permit.covers(old farm, farm) or tool.needs_no_permit()
  claim tool is not :reap or is_reaped_by_press(old farm, farm, at, permit)
  claim tool is not :reap or spares_other_plots(old farm, farm, at)

  held: Held = match tool {
    :hoe => :hoe(hoeing.press(edit farm, at, permit))
    :notch(sill) => :notch(notching.press(edit farm, sill, at, permit))
    :plant => :plant(planting.press(edit farm, at, permit))
    :reap => :reap(reaping.press(edit farm, at, permit))
    :bank => :bank(banking.press(edit farm, at, permit))
    :ditch => :ditch(ditching.press(edit farm, at))
    :unmake => :unmake(unmaking.press(edit farm, at, permit))
    :stake => :stake(staking.press(edit farm, at))
  }

  farm.survey()
  Gesture { start: lattice.nearest(at), at, held }
}

// The tool works all along the way, however quickly the hand moved. Cells that don't touch come
// within 0.58 of each other, so no step is longer than 0.5.
pub fn Gesture.drag(edit self, edit farm: Farm, to: Vec2, permit: Permit = anything) {
  claim is_only_worked(old farm, farm) and @tool() == old @tool()
  claim spares_rice(old farm, farm) or @tool().can_uproot()
  claim @tool() is not :stake or is_undisturbed(old farm, farm)
  claim permit.covers(old farm, farm) or @tool().needs_no_permit()

  // Someone else may have changed a bank since the last move.
  if @held is :plant(_) { farm.survey() }

  from = @at
  steps = ((to - from).length() * 2).ceil().to_int_clamped(0, 400)
  for step in 1..=steps {
    @move(edit farm, from.mix(to, F32(step) / F32(steps)), permit)
  }
}

fn Gesture.move(edit self, edit farm: Farm, to: Vec2, permit: Permit) {
  proved require @tool() is not :plant or farm.is_surveyed()
  claim @tool() is not :plant or farm.is_surveyed()
  claim is_only_worked(old farm, farm) and @tool() == old @tool()
  claim permit.covers(old farm, farm) or @tool().needs_no_permit()
  claim spares_rice(old farm, farm)
    or @tool() is :unmake
    or (@tool() is :bank and (old farm).works.roles[lattice.nearest(to)] is :floor)

  @at = to
  match edit @held {
    :hoe(use) => use.move(edit farm, to, permit)
    :plant(use) => use.move(edit farm, to, permit)
    :reap(use) => use.move(edit farm, to, permit)
    :bank(use) => use.move(edit farm, to, permit)
    :ditch(use) => use.move(edit farm, to)
    :unmake(use) => use.move(edit farm, to, permit)
    :notch(_) | :stake(_) => {}
  }
}

// Lets go of the tool.
pub fn Gesture.finish(take self, edit farm: Farm, permit: Permit = anything) -> Snag? {
  claim is_only_worked(old farm, farm) and spares_rice(old farm, farm)
  claim (old self).tool().can_uproot()
    or (is_undisturbed(old farm, farm) and identical(farm.flags, old farm.flags))
  claim permit.covers(old farm, farm)

  match edit @held {
    :bank(use) => use.complete(edit farm, permit)
    :unmake(use) => use.complete(edit farm, permit)
    :hoe(_) | :notch(_) | :plant(_) | :reap(_) | :ditch(_) | :stake(_) => {}
  }

  farm.survey()
  @snag(farm)
}

fn Gesture.snag(self, farm: Farm) -> Snag? {
  under_hand = lattice.nearest(@at)
  match @held {
    :hoe(use) => use.snag(farm)
    :notch(use) => use.snag(farm, under_hand)
    :plant(use) => use.snag(farm, under_hand)
    :reap(use) => use.snag(farm, under_hand)
    :bank(use) => use.snag()
    :ditch(use) => use.snag()
    :unmake(use) => use.snag()
    :stake(use) => use.snag()
  }
}
