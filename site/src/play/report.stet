// The figures that the panels show.
import ../rules/land { Land }
import ../rules/lattice { Cell }
import ../rules/needs { Condition }
import ../rules/weather { Spell }
import ../rules/world { World }

// `pointed` is about the plot under the pointer.
pub data Report {
  day: Int,
  spell: Spell,
  field_count: Size,
  kilograms: Size,
  villager_count: Size,
  next_villager_at: Int?,
  lesson: Lesson?,
  pointed: Condition?,
  accounts: List<Account>,
}

pub fn Report.new(world: World, pointed_at: Cell?) -> Report {
  claim are_accounts_of(world.farm.land, result.accounts)
  claim every account in result.accounts { account.is_balanced() }
  claim result.kilograms == world.farm.harvested_grams / 1000
  claim result.field_count == world.farm.plots.count(plot => plot.flaw is none)

  // Until the first harvest, the lesson is to mend exactly when there's hoed ground but no field.
  claim (result.lesson == :mend)
    == (world.farm.harvested_grams == 0
      and not world.farm.plots.is_empty()
      and every plot in world.farm.plots { not plot.is_field() })

  farm = world.farm
  conditions = farm.plots.map(plot => needs.condition(farm, plot))
  field_count = farm.plots.count(plot => plot.is_field())
  pointed = farm.plots.find_where(plot => pointed_at is some(cell) and plot.cells.has(cell))
  Report {
    day: farm.weather().day,
    spell: farm.weather().spell,
    field_count,
    kilograms: farm.harvested_grams / 1000,
    villager_count: world.village.people.size,
    next_villager_at: world.village.next_kilograms(),
    lesson: lesson(conditions, farm.harvested_grams > 0),
    pointed: pointed.map(index => conditions[index]),
    accounts: accounts(farm.land),
  }
}

// The steps to a first harvest, and one beyond it.
pub type Lesson =
  | carve
  | mend
  | widen
  | notch
  | flood
  | plant
  | wait
  | deepen
  | drain
  | reap
  | spread

// It's for whichever field has come the furthest.
fn lesson(conditions: [Condition], has_reaped: Bool) -> Lesson? {
  if has_reaped {
    return if conditions.size < 5 { :spread } else { none }
  }

  conditions.map(lesson_for).max_by(step => Int(step)) else :carve
}

fn lesson_for(condition: Condition) -> Lesson {
  if condition.need is :mending { return :mend }
  if condition.need is :widening { return :widen }
  if condition.need is :notching { return :notch }
  rice = condition.laggard else return if condition.need is :planting { :plant } else { :flood }
  match rice.stage() {
    :seedling => :wait
    :growing => :deepen
    :ripening => if rice.is_ripe() { :reap } else { :drain }
  }
}

// Where something came from, and where it is now. Each entry is counted by itself, and none is
// worked out from the others.
pub data Account { key title: Text, sources: List<Entry>, uses: List<Entry> }
pub data Entry { key label: Text, milliliters: Int }

pub spec fn Account.is_balanced(self) -> Bool {
  @sources.sum(one => one.milliliters) == @uses.sum(one => one.milliliters)
}

// Each figure stands beside its own name.
spec fn are_accounts_of(land: Land, shown: [Account]) -> Bool {
  [water, earth] = shown else return false
  shows(water.sources, "From the spring", land.from_spring)
    and shows(water.sources, "From rain", land.from_rain)
    and shows(water.uses, "On the hill", land.water.sum())
    and shows(water.uses, "Soaked away", land.soaked)
    and shows(water.uses, "Dried by the sun", land.dried)
    and shows(water.uses, "Run off to the lake", land.ran_off)
    and shows(earth.sources, "Gone from the ground", land.earth_at_start - land.ground.sum())
    and shows(earth.uses, "On the heap", land.heap)
    and shows(earth.uses, "Loose as silt", land.silt.sum())
    and shows(earth.uses, "Washed into the lake", land.washed_away)
}

spec fn shows(entries: [Entry], label: Str, milliliters: Int) -> Bool {
  any one in entries { one.label == label and one.milliliters == milliliters }
}

fn accounts(land: Land) -> List<Account> {
  claim are_accounts_of(land, result)
  claim every account in result { account.is_balanced() }

  water = Account {
    title: "Water",
    sources: [entry("From the spring", land.from_spring), entry("From rain", land.from_rain)],
    uses: [
      entry("On the hill", total(land.water)),
      entry("Soaked away", land.soaked),
      entry("Dried by the sun", land.dried),
      entry("Run off to the lake", land.ran_off),
    ],
  }

  earth = Account {
    title: "Earth",
    sources: [entry("Gone from the ground", land.earth_at_start - total(land.ground))],
    uses: [
      entry("On the heap", land.heap),
      entry("Loose as silt", total(land.silt)),
      entry("Washed into the lake", land.washed_away),
    ],
  }

  [water, earth]
}

fn entry(label: Str, milliliters: Int) -> Entry { Entry { label, milliliters } }

fn total(amounts: [Size]) -> Int { amounts.sum(amount => Int(amount)) }

pub fn Account.missing(self) -> Int {
  claim (result == 0) == @is_balanced()

  @sources.sum(one => one.milliliters) - @uses.sum(one => one.milliliters)
}
