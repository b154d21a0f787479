import json
import ./farm { Snapshot }
import ./helpers {
  flooded_field, help, plant, plants, plot_at, ripe_field, run, set_sill, sills, stroke, tap,
  terrace,
}
import ./tools { Tool }
import ./works { Sill }
import ./world { World }

test "the villagers leave the hill alone until they're asked, and go home when they're let off" {
  var world = World(Farm())
  help(edit world, Chores {}, 4, is_on: false)
  expect world.farm.land.ground == hill.heights

  help(edit world, Chores {}, 6)
  expect world.farm.plots.size == 1
  left = copy world.farm.land.ground
  help(edit world, Chores {}, 6, is_on: false)
  expect world.farm.land.ground == left
    and world.village.people.all(one => one.place == doorstep(one.home))
}

test "nobody plants or notches a field that's still being carved" {
  var world = World(Farm())
  for _ in 0..40 {
    help(edit world, Chores {}, 1)
    digger = world.village.people.first_where(
      one => one.is_working() and one.errand?.uses_hoe() == true
    ) else continue
    plot = world.farm.plot_at(lattice.nearest(digger.place)) else continue
    expect world.village.people.count(
      one => one.errand is some(errand) and plot.cells.has(errand.site)
    ) == 1
  }
}

test "left to themselves, they terrace the hill and reap enough to bring a neighbor" {
  set_time_limit(180s)
  var world = World(Farm())
  help(edit world, Chores {}, 170)
  expect world.farm.plots.count(plot => plot.is_field()) >= 8
  expect world.farm.harvested_grams > 100_000 and world.village.people.size > 2
}

test "on a bare hill with all chores on, they reap 900,313 g in five minutes" {
  set_time_limit(6m)
  var world = World(Farm())
  help(edit world, Chores {}, 300)
  expect world.farm.harvested_grams == 900_313
}

test "they keep every plot a field while the player wrecks the one that they're carving" {
  set_time_limit(120s)
  var world = World(Farm())
  help(edit world, Chores {}, 14)
  digger = world.village.people.first_where(one => one.errand?.uses_hoe() == true)
    else panic("one is carving")
  place = digger.place
  var gesture = Gesture(edit world.farm, each(Tool.unmake, Tool.bank, Tool.hoe), place)
  for step in 0..60 {
    gesture.drag(edit world.farm, place.mix(lattice.center(hill.spring), F32(step) / 60))
    world.tick(true)
  }

  help(edit world, Chores {}, 25)
  expect world.farm.plots.size > 1 and world.farm.plots.all(plot => plot.is_field())
}

test "the third villager comes at 100 kg, and the last at 2,500" {
  (grams, people) = each((99_999, 2), (100_000, 3), (2_499_999, 7), (9_000_000, 8))
  saved =
    json.encode(Farm().snapshot()).replace(`"harvested_grams":0`, "\"harvested_grams\":{grams}")
  expect Village(Farm.restore(json.decode<Snapshot>(saved))).people.size == people
}

test "a villager who comes to mend a gap doesn't bank over what the player has since planted" {
  var farm = Farm()
  field = terrace(edit farm, 5)
  farm.make(field, :wild)
  run(edit farm, 9)
  var world = World(farm)
  help(edit world, Chores {}, 2)
  expect world.village.people.any(one => one.errand?.job == :bank_gap)

  world.farm.make(field, :floor)
  run(edit world.farm, 1)
  expect world.farm.plant(field)
  help(edit world, Chores {}, 5)
  expect world.farm.works.roles[field] is :floor and world.farm.crops[field] is not none
}

test "a few ripe plants are reaped before their field is flooded or planted again" {
  set_time_limit(120s)
  var farm = Farm()
  field = ripe_field(edit farm, count: 10)
  var world = World(farm)
  for _ in 0..30 * ticks_per_second {
    world.tick(true)
    if plants(world.farm, field).is_empty() { break }
    expect sills(world.farm, field) == [:notch(:drain)]
    expect plants(world.farm, field).all(rice => rice.is_ripe())
  }

  expect world.farm.harvested_grams > 6000
  help(edit world, Chores {}, 20)
  expect plants(world.farm, field).size == 108
}

test "a villager on the way to flood a few plants reaps them instead, if they ripen meanwhile" {
  set_time_limit(120s)
  var farm = Farm()
  field = flooded_field(edit farm)
  plant(edit farm, field, 10)
  for (seconds, sill) in [(26, Sill.deep), (50, Sill.drain)] {
    run(edit farm, seconds)
    set_sill(edit farm, field, sill)
  }

  while plants(farm, field).any(rice => rice.growth < 179) { farm.tick() }
  var world = World(farm)
  world.village.people[0].errand =
    world.village.find_errand(world.farm, Chores {}, world.village.people[0].place)
  expect world.village.people[0].errand?.job == :notch(:set_all, true)
  notch = notches.outlets(farm, plot_at(farm, field))[0]
  expect errands.sill_at(farm, notch, Chores {}) == :shallow

  for _ in 0..20 * ticks_per_second {
    if plants(world.farm, field).is_empty() { break }
    expect sills(world.farm, field) == [:notch(:drain)]
    world.tick(true)
  }

  expect world.farm.harvested_grams > 6000
}

// Sends a villager to the plot, and returns the cell that they're making for.
fn send_villager(edit world: World, field: Cell) -> Cell {
  world.village.people[0].errand = errands.tending(world.farm, plot_at(world.farm, field))
  lattice.nearest(world.village.people[0].goal())
}

// The farm's clock stays at a tick on which nobody looks for more work.
fn finish_errand(edit world: World) {
  world.farm.tick()
  while world.village.people[0].errand is not none { world.village.tick(edit world.farm, true) }
}

// It's at the end of the hill, and has room only for a narrow notch.
fn small_field(edit farm: Farm, at: Vec2) -> Cell {
  _ = terrace(edit farm, 3)
  expect tap(edit farm, :hoe, at) is none
  (farm.plots.min_by(plot => plot.cells.size) else panic("there are two")).first_cell
}

test "a villager who comes to cut a bank that's now floor sets the field's notches instead" {
  var world = World(Farm())
  field = small_field(edit world.farm, vec2(104, 6))
  bank = send_villager(edit world, field)
  stroke(edit world.farm, :hoe, lattice.center(field), lattice.center(bank))
  expect world.farm.works.roles[bank] is :floor
  set_sill(edit world.farm, field, :drain)
  finish_errand(edit world)
  expect sills(world.farm, field) == [:notch(:shallow)] and world.farm.works.roles[bank] is :floor
}

test "a villager who comes to set notches from a floor that's now bank cuts one there instead" {
  var world = World(Farm())
  field = small_field(edit world.farm, vec2(20, 6))
  notch = notches.downhill_sites(world.farm, plot_at(world.farm, field)).sorted()[0]
  world.farm.make(notch, :notch(:drain))
  floor = send_villager(edit world, field)
  expect world.farm.works.roles[floor] is :floor

  world.farm.make(floor, :bank)
  world.farm.make(notch, :wild)
  expect world.farm.dig(notch, 0)
  world.farm.survey()
  finish_errand(edit world)
  expect world.farm.works.roles[floor] == :notch(:shallow)
}
