// The hillside as a whole: the spring runs, storms pass, water soaks away, and rice grows in the
// fields.
import json { Json }
import ./erosion
import ./fields { Plot }
import ./flow { Flow }
import ./hill { mm }
import ./land { Land, is_only_dug, keeps_books }
import ./lattice { Cell, cell_count }
import ./rice { Rice, suits, weight }
import ./weather { Weather, ticks_per_second }
import ./works { Works }

// Water moves at every tick, and slower things at every beat.
pub const beats_per_second = 2
const ticks_per_beat = ticks_per_second / beats_per_second

const spring_per_tick = 24 * mm
const heaviest_rain_per_tick = 160
const sun_dries_per_beat = 20

pub const planting_depth = 10 * mm

// Puddled mud lets much less soak through than turf does.
const floor_soaks_per_beat = 30
const turf_soaks_per_beat = 150

// `plots` is from the last survey, which is made at each beat. `crops` has an item for each cell.
// `flags` has the cells in which the player has set one, to keep a plot from the villagers.
pub type Farm {
  pub readonly land: Land,
  pub readonly works: Works,
  pub readonly flow: Flow,
  pub readonly plots: List<Plot> = [],
  pub readonly crops: List<Rice?>,
  pub readonly flags: Set<Cell> = Set(),
  pub readonly harvested_grams: Size = 0,
  pub readonly ticks: Size = 0,
} where crops.size == cell_count
  // Rice stands nowhere but on a floor.
  claim every cell in 0..cell_count { @crops[cell] is none or @works.roles[cell] is :floor }
  // So does a flag, and only `toggle_stake` and `make` can set or pull one.
  claim every cell in @flags { @works.roles[cell] is :floor }
  claim every pub method except [toggle_stake, make] { identical(@flags, old @flags) }
  claim fields.are_apart(@plots)
  claim every method { keeps_books(old @land, @land) }
  claim every pub method except [tick] { is_only_worked(old self, self) }
  // Only reaping changes the harvest, and only planting puts rice in an empty cell.
  claim every pub method except [reap] { @harvested_grams == old @harvested_grams }
  claim every pub method except [plant] {
    every cell in 0..cell_count { @crops[cell] is none or (old @crops)[cell] is not none }
  }

// All that anyone's work can do is move earth to and from the heap, sow seedlings, take plants away
// and add to the harvest. It can't touch the water or the clock, or make a plant any older.
pub spec fn is_only_worked(before: Farm, after: Farm) -> Bool {
  is_only_dug(before.land, after.land)
    and after.ticks == before.ticks
    and after.harvested_grams >= before.harvested_grams
    and every cell in 0..cell_count {
      if after.crops[cell] is some(rice) {
        before.crops[cell] == rice or rice == Rice { growth: 0, vigor: 360 }
      }
    }
}

// Every plant that was still growing is just as it was.
pub spec fn spares_rice(before: Farm, after: Farm) -> Bool {
  every cell in 0..cell_count {
    if before.crops[cell] is some(rice) and rice.growth < 180 { after.crops[cell] == rice }
  }
}

pub fn Farm.new(start_second: Size = 0) -> Farm {
  claim result.land.ground == hill.heights
    and result.land.earth_at_start == result.land.ground.sum()

  crops = List<Rice?>.filled(cell_count, none)
  Farm {
    land: Land(hill.heights),
    works: Works(),
    flow: Flow(),
    crops,
    ticks: start_second * ticks_per_second,
  }
}

// All that's needed to carry on later. The currents are left out, and pick up again in a moment.
pub type Snapshot {
  land: Land,
  works: Works,
  crops: List<Rice?>,
  harvested_grams: Size,
  ticks: Size,
  flags: List<Int> = [],
} where crops.size == cell_count

pub Snapshot is Json

// A year at Fast stays under the first, even in one long storm, and it leaves room for ten more.
// Earth is never added to, and its limit is lower because sums multiply it. The hill has 3 * 10^10.
const largest_total = 10_000_000_000_000_000
const most_earth = 1_000_000_000_000

// The books balance, so a limit on what came in is a limit on all that it turned into.
pub fn Snapshot.is_within_limits(self) -> Bool {
  claim if result { @has_no_huge_figure() }

  max(@land.from_spring + @land.from_rain, max(@ticks, @harvested_grams)) <= largest_total
    and @land.earth_at_start <= most_earth
}

pub spec fn Snapshot.has_no_huge_figure(self) -> Bool {
  Land {
    ground,
    silt,
    water,
    heap,
    washed_away,
    from_spring,
    from_rain,
    soaked,
    dried,
    ran_off,
    ..,
  } = @land

  (every total in [from_spring, from_rain, soaked, dried, ran_off, @ticks, @harvested_grams] {
    total <= 10_000_000_000_000_000
  })
    and (every cell: Cell { water[cell] <= 10_000_000_000_000_000 })
    and (every cell: Cell {
      ground[cell] + silt[cell] + heap + washed_away <= 1_000_000_000_000
    })
}

pub fn Farm.snapshot(self) -> Snapshot {
  Snapshot {
    land: @land,
    works: @works,
    crops: @crops,
    harvested_grams: @harvested_grams,
    ticks: @ticks,
    flags: @flags.map(cell => Int(cell)),
  }
}

pub fn Farm.restore(take saved: Snapshot) -> Farm {
  Snapshot { land, works, crops, harvested_grams, ticks, flags } = take saved
  plots = fields.survey(land, works)

  // A save from an earlier version may have seedlings on a bank.
  standing = List<Rice?>.filled_by(cell_count, cell => if works.roles[cell] is :floor {
    crops[cell]
  } else {
    none
  })

  flying = on_floors(works, flags)
  flow = flow_at_rest(land)
  Farm { land, works, flow, plots, crops: standing, flags: flying, harvested_grams, ticks }
}

fn on_floors(works: Works, flags: [Int]) -> Set<Cell> {
  claim every cell: Cell {
    result.has(cell) == (flags.has(cell) and works.roles[cell] is :floor)
  }

  Set.of(flags.filter_map(flag => Cell.of(flag)).filter(cell => works.roles[cell] is :floor))
}

fn flow_at_rest(take land: Land) -> Flow {
  land.add_water(hill.spring, spring_per_tick, :spring)
  Flow.over(land)
}

// A reload loses nothing but the currents.
pub proof fn is_restored(farm: Farm) {
  claim if Farm.restore(farm.snapshot()) returns restored {
    restored.land == farm.land
      and restored.works == farm.works
      and restored.crops == farm.crops
      and (every cell: Cell { restored.flags.has(cell) == farm.flags.has(cell) })
      and restored.harvested_grams == farm.harvested_grams
      and restored.ticks == farm.ticks
      and fields.is_survey(farm.land, farm.works, restored.plots)
  }
}

pub fn Farm.plot_at(self, cell: Cell) -> read Plot? {
  @plots.first_where(plot => plot.cells.has(cell))
}

pub fn Farm.is_in_field(self, cell: Cell) -> Bool { @plot_at(cell)?.is_field() == true }

pub fn Farm.is_staked(self, plot: Plot) -> Bool { @flags.any(flag => plot.cells.has(flag)) }

pub fn Farm.shortfall(self, cell: Cell) -> Int { @works.shortfall(@land, cell) }

pub fn Farm.is_worn(self, cell: Cell) -> Bool {
  @works.roles[cell] is :bank and @shortfall(cell) > 40 * mm
}

pub fn Farm.weather(self) -> Weather { weather.at(@ticks) }

// The fields have been surveyed as they now stand, and each plant has aged once, by the water
// that's now in its own cell.
pub spec fn is_tended(before: Farm, after: Farm) -> Bool {
  fields.is_survey(after.land, after.works, after.plots) and every cell in 0..cell_count {
    is_in_field = any plot in after.plots {
      plot.cells.has(cell) and fields.is_enclosed(after.land, after.works, plot.cells, plot.level)
    }

    match before.crops[cell] {
      some(rice) => after.crops[cell] == rice.aged(after.land.water[cell], is_in_field)
      none => after.crops[cell] is none
    }
  }
}

// Rice is tended at every thirtieth tick, and is left alone at the others.
pub spec fn is_one_tick_on(before: Farm, after: Farm) -> Bool {
  after.ticks == before.ticks + 1
    and if after.ticks % 30 == 0 { is_tended(before, after) } else { after.crops == before.crops }
}

// Only a storm lowers the ground, and then only turf and banks. Silt raises only turf and floors,
// and never so far that a floor stops counting as level.
spec fn is_only_weathered(before: Farm, after: Farm, is_storm: Bool) -> Bool {
  every cell: Cell {
    (was, now, role) = (before.land.ground[cell], after.land.ground[cell], before.works.roles[cell])
    now == was
      or (now < was and is_storm and role is :wild | :bank)
      or (now > was and role is :wild)
      or (was < now <= works.floor_height(cell) + 12 * mm and role is :floor)
  }
}

pub fn Farm.tick(edit self) {
  claim is_one_tick_on(old self, self)
  claim is_only_weathered(old self, self, @weather().spell is :storm)

  // The spring gives 24 liters in any weather. It rains only in a storm, and dries only when fair.
  claim @land.from_spring == old @land.from_spring + 24_000
  claim @land.from_rain == old @land.from_rain or @weather().spell is :storm
  claim @land.dried == old @land.dried or @weather().spell is :fair

  // Time alone does nobody's work for them.
  claim @works == old @works and @land.heap == old @land.heap

  @ticks += 1
  now = @weather()
  @land.add_water(hill.spring, spring_per_tick, :spring)
  if now.spell is :storm {
    rainfall = (now.rain * heaviest_rain_per_tick).to_int_clamped(0, heaviest_rain_per_tick)
    for cell in hill.cells { @land.add_water(cell, rainfall, :rain) }
  }

  @flow.tick(edit @land)
  if @ticks % ticks_per_beat == 0 { @beat(now) }
}

fn Farm.beat(edit self, now: Weather) {
  claim is_tended(old self, self)
  claim @land.dried == old @land.dried or now.spell is :fair
  claim is_only_weathered(old self, self, now.spell is :storm)

  if now.spell is :storm { erosion.scour(edit @land, @works, @flow, now.rain) }
  erosion.settle(edit @land, @works)
  @soak()
  if now.spell is :fair and 0.2 < now.hour < 0.8 {
    for cell in hill.cells { @land.lose_water(cell, sun_dries_per_beat, :drying) }
  }

  @tend_rice()
}

fn Farm.tend_rice(edit self) {
  claim is_tended(old self, self)

  // No plant ever grows outside a sound bank, or in water that doesn't suit it.
  claim every cell in 0..cell_count {
    if (old @crops)[cell] is some(before)
        and @crops[cell] is some(after)
        and after.growth > before.growth {
      suits(before, @land.water[cell]) and any plot in @plots {
        plot.cells.has(cell) and fields.is_enclosed(@land, @works, plot.cells, plot.level)
      }
    }
  }

  @survey()
  grow(edit @crops, @land, cells_in_fields(@plots))
}

// The plots are true to the ground as it stands now.
pub spec fn Farm.is_surveyed(self) -> Bool { fields.is_survey(@land, @works, @plots) }

pub fn Farm.survey(edit self) {
  claim @is_surveyed()

  @plots = fields.survey(@land, @works)
}

fn Farm.soak(edit self) {
  for cell in hill.cells {
    is_floor = @works.roles[cell] is :floor
    @land.lose_water(
      cell,
      if is_floor { floor_soaks_per_beat } else { turf_soaks_per_beat },
      :soaking,
    )
  }
}

fn cells_in_fields(plots: [Plot]) -> List<Bool> {
  claim result.size == cell_count
  claim every cell in 0..cell_count {
    result[cell] == any plot in plots { plot.is_field() and plot.cells.has(cell) }
  }

  var is_in_field = List.filled(cell_count, false)
  for plot in plots {
    if not plot.is_field() { continue }
    for cell in plot.cells { is_in_field[cell] = true }
  }

  is_in_field
}

fn grow(edit crops: List<Rice?>, land: Land, is_in_field: [Bool]) {
  require crops.size == cell_count and is_in_field.size == cell_count
  claim crops.size == cell_count
  claim every cell in 0..cell_count {
    match (old crops)[cell] {
      some(rice) => crops[cell] == rice.aged(land.water[cell], is_in_field[cell])
      none => crops[cell] is none
    }
  }

  for cell in 0..cell_count {
    if crops[cell] is some(rice) { crops[cell] = rice.aged(land.water[cell], is_in_field[cell]) }
  }
}

spec fn differ_only_at(cell: Cell, before: [Rice?], after: [Rice?]) -> Bool {
  every other in 0..cell_count { other == cell or after.get(other) == before.get(other) }
}

// Seedlings go only where a field has water standing and nothing growing.
pub fn Farm.plant(edit self, cell: Cell) -> ignorable Bool {
  proved require @is_surveyed()
  spec is_in_field = any plot in old @plots {
    plot.cells.has(cell) and fields.is_enclosed(old @land, old @works, plot.cells, plot.level)
  }

  claim result == (is_in_field and @land.water[cell] >= 10 * mm and (old @crops)[cell] is none)
  claim @crops[cell]
    == if result { some(Rice { growth: 0, vigor: 360 }) } else { (old @crops)[cell] }
  claim differ_only_at(cell, old @crops, @crops)
  claim identical(self, Farm { ..old self, crops: @crops })

  is_ready = @crops[cell] is none and @land.water[cell] >= planting_depth and @is_in_field(cell)
  if is_ready { @crops[cell] = Rice {} }
  is_ready
}

// The floor is leveled again afterward, which takes its silt to the heap.
pub fn Farm.reap(edit self, cell: Cell) -> ignorable Bool {
  spec silt = max(old @land.ground[cell] - works.floor_height(cell), 0)
  claim if (old @crops)[cell] is some(ripe) and ripe.growth == 180 {
    result
      and @crops[cell] is none
      and @harvested_grams == old @harvested_grams + weight(ripe, silt)
  } else {
    not result and identical(self, old self)
  }

  claim differ_only_at(cell, old @crops, @crops)

  rice = @crops[cell] else return false
  if not rice.is_ripe() { return false }

  @harvested_grams += rice.grams(max(@land.ground[cell] - works.floor_height(cell), 0))
  @crops[cell] = none
  @works.make(edit @land, cell, :floor)
  true
}

// Any plant or flag in the cell is lost, unless it stays part of a floor.
pub fn Farm.make(edit self, cell: Cell, role: works.Role) {
  claim @crops[cell] == if role is :floor { (old @crops)[cell] } else { none }
  claim differ_only_at(cell, old @crops, @crops)
  claim every other: Cell {
    @flags.has(other) == ((old @flags).has(other) and @works.roles[other] is :floor)
  }

  @works.make(edit @land, cell, role)
  if role is :floor { return }
  @crops[cell] = none
  if @works.roles[cell] is not :floor { @flags.swap_remove(cell) }
}

// Sets a flag in the cell, or pulls all the flags of its plot if that has any. Returns false if the
// cell isn't floor.
pub fn Farm.toggle_stake(edit self, cell: Cell) -> Bool {
  claim result == (@works.roles[cell] is :floor)
  claim identical(self, Farm { ..old self, flags: @flags })
  claim result or identical(@flags, old @flags)
  claim every plot: Set<Cell> {
    if @works.is_stretch(plot, cell) {
      was_staked = any flag in old @flags { plot.has(flag) }
      every other: Cell {
        @flags.has(other)
          == if plot.has(other) {
            other == cell and not was_staked
          } else {
            (old @flags).has(other)
          }
      }
    }
  }

  if @works.roles[cell] is not :floor { return false }

  // The last survey may be behind a hoe that's still at work.
  floor = @works.floor_at(cell)
  if @flags.has_any(floor) { @flags.remove_all(floor) } else { @flags.add(cell) }
  true
}

// Returns false if no ditch can go there.
pub fn Farm.dig(edit self, cell: Cell, bed: Int) -> Bool { @works.dig(edit @land, cell, bed) }
