// The villagers, who work the hill when the player asks them to. More come as rice is reaped.
import shading { Vec2, vec2 }
import ./chores { Chores }
import ./errands { Errand, NotchWork }
import ./farm { Farm, is_only_worked, spares_rice }
import ./fields
import ./hill
import ./lattice { Cell, neighbors }
import ./notches
import ./permit { Permit, is_untouched, keeps_to }
import ./tools { Gesture, is_undisturbed }
import ./weather { ticks_per_second }
import ./works { floor_height }

// Where along the ridge each house stands, and how many kilograms of rice bring its owner.
const houses: [(F32, Int); _] = [
  (46, 0), (63, 0), (40.5, 100), (68.5, 250), (34.5, 500), (75, 900), (28.5, 1500), (81.5, 2500),
]

const cells_per_second: F32 = 6

// `gesture` is none until the villager has reached the errand.
pub type Villager {
  pub readonly home: Vec2,
  pub readonly place: Vec2,
  pub readonly errand: Errand? = none,
  gesture: Gesture? = none,
}
  claim if @gesture is some(held) {
    not held.tool().can_uproot() and not held.tool().needs_no_permit()
  }

pub type Village { pub readonly people: List<Villager> }

pub fn Village.new(farm: Farm) -> Village {
  var village = Village { people: [] }
  village.welcome(farm)
  village
}

// The harvest at which the next villager arrives.
pub fn Village.next_kilograms(self) -> Int? { (try houses.get(@people.size)).1 }

fn Village.welcome(edit self, farm: Farm) {
  while houses.get(@people.size) is some((x, kilograms))
      and farm.harvested_grams >= kilograms * 1000 {
    home = vec2(x, hill.ridge(x) + 3)
    @people.push(Villager { home, place: doorstep(home) })
  }
}

fn doorstep(home: Vec2) -> Vec2 { home + vec2(1.2, 1.6) }

// The flags are where they were. Each staked plot has the same floor and rice, and so does the
// ground around it at its own level, and no other floor touches it.
pub spec fn spares_stakes(before: Farm, after: Farm) -> Bool {
  (every cell: Cell { after.flags.has(cell) == before.flags.has(cell) }) and every plot: Set<Cell> {
    if any flag in before.flags { before.works.is_stretch(plot, flag) } {
      after.works.is_set_apart(plot) and every cell in plot {
        is_untouched(before, after, cell) and every next in neighbors(cell) {
          floor_height(next) != floor_height(cell) or is_untouched(before, after, next)
        }
      }
    }
  }
}

spec fn is_unchanged(before: Farm, after: Farm) -> Bool {
  is_undisturbed(before, after) and identical(after.flags, before.flags)
}

// Nobody has an errand whose chore is off.
spec fn Village.has_only(self, chores: Chores) -> Bool {
  every villager in @people {
    if villager.errand is some(errand) { chores.has(errand.chore()) }
  }
}

pub fn Village.tick(edit self, edit farm: Farm, is_helping: Bool, chores: Chores = Chores {}) {
  claim is_only_worked(old farm, farm) and spares_rice(old farm, farm)
  claim spares_stakes(old farm, farm)
  claim keeps_to(chores, old farm, farm)
  claim is_helping or is_unchanged(old farm, farm)
  claim @has_only(chores)

  // They reap by the circle alone.
  claim before Gesture.new(_, _, _, given) { not given.can_clear_fields }

  @welcome(farm)
  arrived = @walk(edit farm, is_helping, chores)

  // Finding the staked cells is too slow to do at every tick.
  if not arrived.is_empty() { @work(edit farm, chores, arrived) }
  if is_helping { @look_for_work(farm, chores) }
}

// Each drops an errand that's no longer allowed, and takes a step. Returns those who have reached
// their work.
fn Village.walk(edit self, edit farm: Farm, is_helping: Bool, chores: Chores) -> List<Int> {
  claim is_only_worked(old farm, farm) and is_unchanged(old farm, farm)
  claim @has_only(chores) and (is_helping or result.is_empty())

  var arrived = List<Int>()
  for number, edit villager in @people {
    if villager.errand is some(errand) and not (is_helping and errand.is_allowed(farm, chores)) {
      villager.stop(edit farm)
    }

    if villager.walk() and villager.errand is not none { arrived.push(number) }
  }

  arrived
}

fn Village.work(edit self, edit farm: Farm, chores: Chores, arrived: [Int]) {
  proved require @has_only(chores)
  claim is_only_worked(old farm, farm) and spares_rice(old farm, farm)
  claim spares_stakes(old farm, farm)
  claim keeps_to(chores, old farm, farm) and @has_only(chores)

  permit = Permit(farm, chores)
  for number in arrived {
    invariant is_only_worked(old farm, farm) and spares_rice(old farm, farm)
    invariant permit.covers(old farm, farm) and @has_only(chores)

    @people[number].work(edit farm, permit)
  }
}

// They take turns, each about once a second.
fn Village.look_for_work(edit self, farm: Farm, chores: Chores) {
  proved require @has_only(chores)
  claim @has_only(chores)

  if farm.ticks % 8 != 0 { return }
  turn = farm.ticks / 8 % houses.size
  if @people.get(turn) is some(seeker) and seeker.errand is none {
    @people[turn].errand = @find_errand(farm, chores, seeker.place)
  }
}

// New ground is broken only when every field has been seen to, and by one person at a time.
fn Village.find_errand(self, farm: Farm, chores: Chores, from: Vec2) -> Errand? {
  claim if result is some(errand) { chores.has(errand.chore()) }

  permit = Permit(farm, chores)
  waiting = farm.plots.filter_map(plot => {
    if @people.any(other => other.errand is some(errand) and plot.cells.has(errand.site)) {
      return none
    }

    errands.tending(farm, plot, permit: permit)
  })

  if waiting.min_by(errand => (errand.path[0] - from).length()) is some(nearest) { return nearest }
  if not chores.carve or @people.any(other => other.errand?.uses_hoe() == true) { return none }
  errands.carving(farm, permit.for_chore(farm, :carve))
}

pub fn Villager.goal(self) -> Vec2 { @errand?.path.first() else doorstep(@home) }

pub fn Villager.is_working(self) -> Bool { @gesture is not none }

// Returns whether the villager has reached the goal.
fn Villager.walk(edit self) -> Bool {
  goal = @goal()
  stride = cells_per_second / ticks_per_second
  if (goal - @place).length() > stride {
    @place += (goal - @place).normalize_or_zero() * stride
    return false
  }

  @place = goal
  true
}

fn Villager.work(edit self, edit farm: Farm, general: Permit) {
  claim is_only_worked(old farm, farm)
  claim spares_rice(old farm, farm) and general.covers(old farm, farm)
  claim @errand is none or @errand?.chore() == (old @errand)?.chore()

  if @errand?.must_wait_for_reaping(farm) == true { @stop(edit farm) }
  edit errand = @errand else return
  permit = general.for_chore(farm, errand.chore(), site: errand.site)
  if edit @gesture is some(gesture) {
    gesture.drag(edit farm, @place, permit: permit)
  } else {
    // A tool is held to the end of the path, but a gap or a notch is seen to at once.
    match errand.job {
      :carve | :level_floor => @gesture = Gesture(edit farm, :hoe, @place, permit: permit)
      :plant => @gesture = Gesture(edit farm, :plant, @place, permit: permit)
      :reap => @gesture = Gesture(edit farm, :reap, @place, permit: permit)
      :bank_gap => bank_gap(edit farm, @place, permit)
      :notch(work, _) => make_notches(edit farm, work, errand.site, lattice.nearest(@place), permit)
    }
  }

  _ = errand.path.remove(0)
  if errand.path.is_empty() { @stop(edit farm) }
}

// The player may have seen to the gap while the villager was on the way.
fn bank_gap(edit farm: Farm, at: Vec2, permit: Permit) {
  claim is_only_worked(old farm, farm)
  claim spares_rice(old farm, farm) and permit.covers(old farm, farm)

  if not fields.is_gap(farm.land, farm.works, lattice.nearest(at)) { return }
  _ = Gesture(edit farm, :bank, at, permit: permit).finish(edit farm, permit: permit)
}

// This presses no tool, since a tool gives every notch one height. Each is chosen only now, since
// the crops may have changed while the villager was on the way.
fn make_notches(edit farm: Farm, work: NotchWork, site: Cell, here: Cell, permit: Permit) {
  claim is_only_worked(old farm, farm)
  claim spares_rice(old farm, farm) and permit.covers(old farm, farm)

  plot = farm.plot_at(site) else return
  cells = match work_on_arrival(work, plot.cells.has(here)) {
    :set_all => notches.outlets(farm, plot)
    :cut_one => notches.downhill_sites(farm, plot).filter(cell => cell == here)
  }

  for cell in cells {
    invariant is_only_worked(old farm, farm) and farm.crops == old farm.crops
    invariant permit.covers(old farm, farm)

    sill = errands.sill_at(farm, cell, permit.chores) else continue
    permit.make(edit farm, cell, :notch(sill))
  }

  farm.survey()
}

// The player may have hoed the bank or banked the floor meanwhile. The villager then does the work
// that can be done from there.
table work_on_arrival(planned: NotchWork, is_on_floor: Bool) -> NotchWork {
  :cut_one | true  => :set_all
  :set_all | false => :cut_one
  _        | _     => planned
}

fn Villager.stop(edit self, edit farm: Farm) {
  claim is_only_worked(old farm, farm) and is_unchanged(old farm, farm) and @errand is none

  @errand = none
  if @gesture.take() is some(gesture) { _ = gesture.finish(edit farm) }
}
