// The villagers, who work the hill when the player asks them to. More come as rice is reaped.
import shading { Vec2, vec2 }
import ./chores { Chores }
import ./errands { Errand }
import ./farm { Farm, is_only_worked, spares_rice }
import ./fields
import ./hill
import ./lattice
import ./tools { Gesture }
import ./weather { ticks_per_second }

// Where along the ridge each house stands, and how many kilograms of rice bring its owner.
const houses: [(F32, Int); _] = [
  (46, 0), (63, 0), (40.5, 100), (68.5, 250), (34.5, 500), (75, 900), (28.5, 1500), (81.5, 2500),
]

const cells_per_second: F32 = 6

// `gesture` is none until the villager has reached the errand.
pub type Villager {
  pub readonly home: Vec2,
  pub readonly place: Vec2,
  pub readonly errand: Errand? = none,
  gesture: Gesture? = none,
}
  claim if @gesture is some(held) { not held.tool.can_uproot() }

pub type Village { pub readonly people: List<Villager> }

pub fn Village.new(farm: Farm) -> Village {
  var village = Village { people: [] }
  village.welcome(farm)
  village
}

// The harvest at which the next villager arrives.
pub fn Village.next_kilograms(self) -> Int? { (try houses.get(@people.size)).1 }

fn Village.welcome(edit self, farm: Farm) {
  while houses.get(@people.size) is some((x, kilograms))
      and farm.harvested_grams >= kilograms * 1000 {
    home = vec2(x, hill.ridge(x) + 3)
    @people.push(Villager { home, place: doorstep(home) })
  }
}

fn doorstep(home: Vec2) -> Vec2 { home + vec2(1.2, 1.6) }

pub fn Village.tick(edit self, edit farm: Farm, is_helping: Bool, chores: Chores = Chores {}) {
  claim is_only_worked(old farm, farm) and spares_rice(old farm, farm)

  @welcome(farm)
  for edit villager in @people {
    if villager.errand is some(errand) and not (is_helping and chores.has(errand.chore)) {
      villager.stop(edit farm)
    }

    villager.walk(edit farm)
  }

  // They take turns to look for work, each about once a second.
  if not is_helping or farm.ticks % 8 != 0 { return }
  turn = farm.ticks / 8 % houses.size
  if @people.get(turn) is some(seeker) and seeker.errand is none {
    @people[turn].errand = @find_errand(farm, chores, seeker.place)
  }
}

// New ground is broken only when every field has been seen to, and by one person at a time.
fn Village.find_errand(self, farm: Farm, chores: Chores, from: Vec2) -> Errand? {
  waiting = farm.plots.filter_map(plot => {
    if @people.any(other => other.errand is some(errand) and plot.cells.has(errand.site)) {
      return none
    }

    errands.tending(farm, plot, chores: chores)
  })

  if waiting.min_by(errand => (errand.path[0] - from).length()) is some(nearest) { return nearest }
  if not chores.carve or @people.any(other => other.errand?.tool == :hoe) { return none }
  errands.carving(farm)
}

pub fn Villager.goal(self) -> Vec2 { @errand?.path.first() else doorstep(@home) }

pub fn Villager.is_working(self) -> Bool { @gesture is not none }

fn Villager.walk(edit self, edit farm: Farm) {
  claim spares_rice(old farm, farm)

  goal = @goal()
  stride = cells_per_second / ticks_per_second
  if (goal - @place).length() > stride {
    @place += (goal - @place).normalize_or_zero() * stride
    return
  }

  @place = goal
  if @errand?.must_wait_for_reaping(farm) == true { @stop(edit farm) }
  edit errand = @errand else return
  if edit @gesture is some(gesture) {
    gesture.drag(edit farm, goal)
  } else if errand.tool is :bank {
    mend(edit farm, goal)
  } else {
    @gesture = Gesture(edit farm, errand.tool, goal)
  }

  _ = errand.path.remove(0)
  if errand.path.is_empty() { @stop(edit farm) }
}

// The player may have seen to the gap while the villager was on the way.
fn mend(edit farm: Farm, at: Vec2) {
  claim spares_rice(old farm, farm)

  if not fields.is_gap(farm.land, farm.works, lattice.nearest(at)) { return }
  _ = Gesture(edit farm, :bank, at).finish(edit farm)
}

fn Villager.stop(edit self, edit farm: Farm) {
  @errand = none
  if @gesture.take() is some(gesture) { _ = gesture.finish(edit farm) }
}
