// Finding the work that's waiting on the hill. village.stet sends someone to do it.
import shading { Vec2, random }
import ./chores { Chore, Chores }
import ./farm { Farm, planting_depth }
import ./fields { Plot }
import ./hill { mm }
import ./lattice { Cell, center, neighbors }
import ./needs { Condition }
import ./notches
import ./permit { Permit, anything }
import ./rice { Stage }
import ./works { Sill, floor_height, is_workable }

// A notch job has no sill, since `sill_at` chooses each one when the villager gets there.
// `will_flood` is true if the plot wanted standing water as the villager set out.
pub type Job =
  | carve
  | level_floor
  | bank_gap
  | notch(work: NotchWork, will_flood: Bool)
  | plant
  | reap

// A villager sets all of a plot's notches from its floor, and cuts a new one from its bank.
pub type NotchWork = set_all | cut_one

// The job begins at the start of the path, and goes on along any more that there is. `site` is a
// cell of the plot, so that two people don't go to the same one.
pub data Errand { job: Job, path: List<Vec2>, site: Cell }

table chore_for(job: Job) -> Chore {
  :carve                    => :carve
  :level_floor or :bank_gap => :mend
  :notch(_, _)              => :set_notches
  :plant                    => :plant
  :reap                     => :reap
}

pub fn Errand.chore(self) -> Chore { chore_for(@job) }

pub fn Errand.uses_hoe(self) -> Bool { @job is :carve | :level_floor }

pub fn Errand.is_allowed(self, farm: Farm, chores: Chores) -> Bool {
  chores.has(@chore()) and not (farm.plot_at(@site) is some(plot) and farm.is_staked(plot))
}

// A few plants may ripen while someone is on the way to flood or plant their field.
pub fn Errand.must_wait_for_reaping(self, farm: Farm) -> Bool {
  @job is :plant | :notch(_, true)
    and farm.plot_at(@site) is some(plot)
    and needs.condition(farm, plot).need is :reaping
}

table sill_for(stage: Stage) -> Sill {
  :seedling => :shallow
  :growing  => :deep
  :ripening => :drain
}

fn is_bare(condition: Condition) -> Bool { condition.planted * 4 < condition.area }

fn will_plant(condition: Condition, chores: Chores) -> Bool {
  chores.plant and is_bare(condition) and condition.laggard?.is_ripe() != true
}

// If nobody is going to plant, the water is for whatever is growing.
fn stage_to_water(condition: Condition, chores: Chores) -> Stage {
  if will_plant(condition, chores) { :seedling } else { condition.laggard?.stage() else :seedling }
}

// The plots on either side of a bank or a notch, at its own level.
fn plots_beside(farm: Farm, cell: Cell) -> List<Plot> {
  farm.plots.filter(plot => plot.level == floor_height(cell) and touches(plot, cell))
}

// The highest sill that's wanted on either side. It doesn't depend on whose errand this is, so
// nobody undoes another's work. It's none if no plot is left there.
pub fn sill_at(farm: Farm, cell: Cell, chores: Chores) -> Sill? {
  plots_beside(farm, cell)
    .map(plot => sill_for(stage_to_water(needs.condition(farm, plot), chores)))
    .max_by(sill => sill.height)
}

// The plot's most pressing work, passing over any that isn't permitted.
pub fn tending(farm: Farm, plot: Plot, permit: Permit = anything) -> Errand? {
  claim if result is some(errand) {
    permit.chores.has(errand.chore()) and not farm.is_staked(plot)
  }

  if farm.is_staked(plot) { return none }

  (site, chores) = (plot.first_cell, permit.chores)
  if chores.mend and flaw_to_mend(farm, plot, permit) is some(flaw) {
    if farm.land.heap == 0 { return none }
    job = if farm.works.roles[flaw] is :floor { Job.level_floor } else { Job.bank_gap }
    return Errand { job, path: [center(flaw)], site }
  }

  // Ripe rice comes before the notches where it isn't worth draining first: there's little of it,
  // or the plot is broken, or its water has no way downhill.
  condition = needs.condition(farm, plot)
  will_reap = chores.reap and condition.laggard?.is_ripe() == true
  if will_reap
      and (is_bare(condition) or not plot.is_field() or not notches.has_way_downhill(farm, plot)) {
    return Errand { job: :reap, path: path_among_ripe_rice(farm, plot), site }
  }

  if not plot.is_field() { return none }

  stage = stage_to_water(condition, chores)
  if chores.set_notches and notch_work(farm, plot, permit) is some((work, cell)) {
    will_flood = sill_for(stage) is not :drain
    return Errand { job: :notch(work, will_flood), path: [center(cell)], site }
  }

  if will_plant(condition, chores) and 3 * planting_depth <= condition.depth <= stage.deepest {
    return Errand { job: :plant, path: path_over_floor(plot), site }
  }

  // Any other ripe crop waits for its notches, since it would weaken in deep water as it's reaped.
  if will_reap { Errand { job: :reap, path: path_over_floor(plot), site } } else { none }
}

fn path_over_floor(plot: Plot) -> List<Vec2> { path_along(plot.cells.keys(), 10) }

// Starting at a plant, it's sure to take some, however scattered they are.
fn path_among_ripe_rice(farm: Farm, plot: Plot) -> List<Vec2> {
  ripe =
    plot.cells.keys().filter(cell => farm.crops[cell]?.is_ripe() == true).sorted_by(hill.bearing)
  [center(ripe[0])] + path_along(ripe, 10)
}

// A flaw in a bank that's shared with a staked plot is left to the player. Mending a notch
// may close it, so with Set notches off that comes only after every other flaw is gone.
fn flaw_to_mend(farm: Farm, plot: Plot, permit: Permit) -> Cell? {
  var flaws = [try plot.flaw] + plot.all_flaws(farm.land, farm.works)
  if not permit.chores.set_notches {
    others = flaws.filter(cell => farm.works.roles[cell] is not :notch(_))
    if not others.is_empty() { flaws = others }
  }

  flaws.first_where(cell => not permit.bars(cell))
}

// What the plot's notches need next, and where to stand for it. First its sills have to be right,
// then it has to spill into every field below, and then it needs a notch that's all its own.
fn notch_work(farm: Farm, plot: Plot, permit: Permit) -> (NotchWork, Cell)? {
  outlets = notches.outlets(farm, plot)
  settable = outlets.filter(cell => not permit.bars(cell))
  if settable.first_where(cell => needs_setting(farm, cell, permit.chores)) is some(wrong) {
    return (:set_all, try neighbors(wrong).first_where(cell => plot.cells.has(cell)))
  }

  sites =
    notches.downhill_sites(farm, plot).filter(cell => not permit.bars(cell)).sorted_by(hill.bearing)
  if site_above_unfed_plot(farm, plot, outlets, sites) is some(bank) { return (:cut_one, bank) }
  (:cut_one, try site_for_own_notch(farm, settable, sites))
}

// A sill that was raised with too little earth waits until there's more.
fn needs_setting(farm: Farm, notch: Cell, chores: Chores) -> Bool {
  sill = sill_at(farm, notch, chores) else return false
  farm.works.roles[notch] != :notch(sill) or (farm.shortfall(notch) > 0 and farm.land.heap > 0)
}

// It's over a lower plot that none of these outlets spills into.
fn site_above_unfed_plot(farm: Farm, plot: Plot, outlets: [Cell], sites: [Cell]) -> Cell? {
  for below in farm.plots {
    if below.level >= plot.level or outlets.any(cell => touches(below, cell)) { continue }
    if middle_of(sites.filter(cell => touches(below, cell))) is some(site) { return site }
  }

  none
}

// It's none if one of these outlets already spills downhill, and isn't shared.
fn site_for_own_notch(farm: Farm, outlets: [Cell], sites: [Cell]) -> Cell? {
  downhill = outlets.filter(cell => notches.spills_downhill(farm, cell))
  if downhill.any(cell => not is_shared(farm, cell)) { return none }

  // A shared one is better than none.
  own_sites = sites.filter(cell => not is_shared(farm, cell))
  if own_sites.is_empty() and downhill.is_empty() { middle_of(sites) } else { middle_of(own_sites) }
}

fn middle_of(sites: [Cell]) -> Cell? { sites.get(sites.size / 2) }

fn is_shared(farm: Farm, cell: Cell) -> Bool { plots_beside(farm, cell).size > 1 }

fn touches(plot: Plot, bank: Cell) -> Bool { neighbors(bank).any(cell => plot.cells.has(cell)) }

// The next field to carve, on the highest tier that has room, since water has to come from above.
pub fn carving(farm: Farm, permit: Permit) -> Errand? {
  for tier in reverse 0..hill.tier_count {
    stretch = first_open_stretch(farm, midlines[tier], permit)
    start = stretch.first() else continue

    // Fields of different lengths overlap like bricks, so each is fed by more than one above it.
    length = (24 + random(start) * 12).to_int_clamped(24, 36)
    taken = if stretch.size < length + 18 { stretch.size } else { length }
    return Errand {
      job: :carve,
      path: [center(start)] + path_along(stretch[..taken], 3),
      site: stretch[2],
    }
  }

  none
}

// For each tier, the cells that are about halfway up it, from left to right.
const midlines: List<List<Cell>> = List.filled_by(hill.tier_count, tier => {
  halfway = hill.halfway_up(tier)
  line = hill.cells.filter(cell => (hill.heights[cell] - halfway).abs() < 100 * mm)
  line.filter(cell => neighbors(cell).all(is_workable)).sorted_by(hill.bearing)
})

const shortest_field = 4

// It's empty if no stretch is long enough for a field.
fn first_open_stretch(farm: Farm, line: [Cell], permit: Permit) -> List<Cell> {
  var stretch = List<Cell>()
  for cell in line {
    if farm.works.roles[cell] is :wild and permit.allows(farm.works, cell, :floor) {
      stretch.push(cell)
    } else if stretch.size < shortest_field {
      stretch.clear()
    } else {
      break
    }
  }

  if stretch.size < shortest_field { [] } else { stretch }
}

// A path around the hill through the middle of each group of this many cells.
fn path_along(cells: [Cell], group_size: Size) -> List<Vec2> {
  var path = List<Vec2>()
  for group in cells.sorted_by(hill.bearing).chunks(group_size) {
    path.push(lattice.average(group))
  }

  path
}
