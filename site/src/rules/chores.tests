import shading { vec2 }
import ./farm { Farm }
import ./helpers {
  flooded_field, help, help_until_partway, make_with_no_earth, plant, plants, plot_at, ripe_field,
  run, set_sill, sills, stroke, tap_cell, terrace,
}
import ./needs
import ./notches
import ./world { World }
import ./works
import ./hill
import ./lattice

test "with Carve off, villagers tend the player's two fields and make no more" {
  set_time_limit(3m)
  var farm = Farm()
  both = [terrace(edit farm, 7), terrace(edit farm, 6)]
  var world = World(farm), was_reaped = [false, false]
  for _ in 0..200 {
    was_ripe = both.map(field => plants(world.farm, field).count(rice => rice.is_ripe()) > 80)
    help(edit world, Chores { carve: false }, 1)
    for index, field in both {
      if was_ripe[index] and plants(world.farm, field).size <= 80 { was_reaped[index] = true }
    }
  }

  expect world.farm.plots.map(plot => (plot.cells.size, plot.is_field()))
    == [(108, true), (97, true)]
  expect both.all(field => not sills(world.farm, field).is_empty())
  expect was_reaped == [true, true] and world.farm.harvested_grams > 100_000
}

test "with Set notches off, villagers plant and reap while the player minds the water" {
  set_time_limit(3m)
  var farm = Farm()
  field = flooded_field(edit farm)
  var world = World(farm)
  chores = Chores { carve: false, set_notches: false }
  help(edit world, chores, 20)
  expect plants(world.farm, field).size == 108

  help(edit world, chores, 40)
  expect sills(world.farm, field) == [:notch(:shallow)]
  expect needs.condition(world.farm, plot_at(world.farm, field)).need is :more_water

  set_sill(edit world.farm, field, :deep)
  help(edit world, chores, 55)
  set_sill(edit world.farm, field, :drain)
  help(edit world, chores, 60)
  expect world.farm.harvested_grams > 50_000
  expect not plants(world.farm, field).any(rice => rice.growth >= 130)
  expect sills(world.farm, field) == [:notch(:drain)]
}

test "with Reap off, a few ripe plants wait, and with it on they're reaped before anything else" {
  set_time_limit(3m)
  var farm = Farm()
  field = ripe_field(edit farm, count: 10)
  var world = World(farm)
  help(edit world, Chores { carve: false, reap: false }, 30)
  expect plants(world.farm, field).map(rice => rice.is_ripe()) == List.filled(10, true)
  waiting = needs.condition(world.farm, plot_at(world.farm, field))
  expect waiting.need is :reaping and waiting.is_left_to_player(true, Chores { reap: false })

  for _ in 0..30 * 60 {
    if plants(world.farm, field).is_empty() { break }
    expect sills(world.farm, field) == [:notch(:drain)]
    expect plants(world.farm, field).all(rice => rice.is_ripe())
    world.tick(true, chores: Chores { carve: false })
  }

  expect plants(world.farm, field).is_empty() and world.farm.harvested_grams > 6000
}

test "with Reap off, a ripe field is still drained" {
  set_time_limit(3m)
  var farm = Farm()
  field = ripe_field(edit farm, count: each(10, 108))
  notch = notches.outlets(farm, plot_at(farm, field))[0]
  farm.make(notch, each(works.Role.bank, :notch(:deep)))
  var world = World(farm)
  help(edit world, Chores { carve: false, reap: false }, 8)
  expect sills(world.farm, field) == [:notch(:drain)] and world.farm.harvested_grams == 0
}

test "with Plant off, the player's few plants get the water that they need, and are reaped" {
  set_time_limit(3m)
  var farm = Farm()
  field = flooded_field(edit farm)
  plant(edit farm, field, 10)
  var world = World(farm)
  help(edit world, Chores { carve: false, plant: false }, 130)
  expect plants(world.farm, field).is_empty() and world.farm.harvested_grams > 6000
}

test "with Mend off, a broken plot stays broken, but its ripe rice is reaped" {
  set_time_limit(3m)
  var farm = Farm()
  field = ripe_field(edit farm)
  farm.make(notches.downhill_sites(farm, plot_at(farm, field))[0], :wild)
  farm.survey()
  var world = World(farm)
  help(edit world, Chores { carve: false, mend: false }, 20)
  expect world.farm.works == farm.works and not world.farm.is_in_field(field)
  expect plants(world.farm, field).is_empty() and world.farm.harvested_grams > 60_000
}

test "a villager drops the hoe partway through the first field when Carve is switched off" {
  set_time_limit(3m)
  var world = World(Farm())
  help_until_partway(edit world, Chores {}, :carve)
  help(edit world, Chores {}, 1)
  expect world.village.people.any(one => one.is_working() and one.errand?.chore() == :carve)

  floors = world.farm.works.roles.map(role => role is :floor)
  help(edit world, Chores { carve: false }, 60)
  expect floors.has(true) and world.farm.works.roles.map(role => role is :floor) == floors
}

test "a villager stops planting at once when Plant is switched off" {
  var farm = Farm()
  field = flooded_field(edit farm)
  var world = World(farm)
  help_until_partway(edit world, Chores { carve: false }, :plant)
  planted = plants(world.farm, field).size
  help(edit world, Chores { carve: false, plant: false }, 5)
  expect 0 < planted < 108 and plants(world.farm, field).size == planted
}

test "with Mend off, villagers carve around a plot whose end is unmade, and don't bank or join it" {
  set_time_limit(3m)
  var farm = Farm()
  field = terrace(edit farm, 8)
  _ = terrace(edit farm, 3)
  cells = plot_at(farm, field).cells.keys().sorted_by(hill.bearing)
  _ = tap_cell(edit farm, :unmake, each(cells[0], cells[cells.size - 1]))
  broken = plot_at(farm, field)
  var world = World(farm)
  help(edit world, Chores { mend: false, set_notches: false, plant: false }, 40)
  expect not broken.is_field() and plot_at(world.farm, field) == broken
  expect notches.rim(farm, broken)
    .all(cell => world.farm.works.roles[cell] == farm.works.roles[cell])
  expect world.farm.plots.any(plot => hill.tier(plot.first_cell) == 7 and plot.is_field())
}

test "with Mend off, villagers still finish a first field that's short of earth at the start" {
  set_time_limit(3m)
  var world = World(Farm())
  help(edit world, Chores { mend: false }, 15)
  expect world.farm.plots[0].is_field()
}

test "with Carve or Set notches off, villagers level a sunken floor without hoeing any more" {
  var farm = Farm()
  field = terrace(edit farm, 7)
  low = plot_at(farm, field).cells
    .keys()
    .filter(cell => hill.heights[cell] < works.floor_height(cell))
  at_end = low.min_by(hill.bearing) else panic("its front is filled")
  farm.make(at_end, :wild)
  make_with_no_earth(edit farm, at_end, :floor)
  farm.survey()
  expect farm.plots[0].flaw == at_end

  var unlimited = World(farm)
  help(edit unlimited, Chores {}, 6)
  expect plot_at(unlimited.farm, field).cells.size > 108

  var world = World(farm)
  help(edit world, each(Chores { carve: false }, Chores { set_notches: false }), 6)
  expect world.farm.is_in_field(field)
  expect plot_at(world.farm, field).cells == plot_at(farm, field).cells
}

test "with Set notches off, villagers rebuild a notch's flank and leave the notch open" {
  set_time_limit(3m)
  var notched = Farm()
  field = terrace(edit notched, 7)
  set_sill(edit notched, field, :deep)
  notch = notches.outlets(notched, plot_at(notched, field))[0]
  for flank in lattice.neighbors(notch).filter(cell => notched.works.roles[cell] is :bank) {
    var farm = copy notched
    farm.make(flank, :wild)
    farm.survey()
    expect not farm.is_in_field(field)
    var world = World(farm)
    help(edit world, Chores { carve: false, set_notches: false }, 8)
    expect world.farm.is_in_field(field) and sills(world.farm, field) == [:notch(:deep)]
  }
}

// Whoever left it short, and whatever it is.
type Unfinished = shallow_notch | deep_notch | bank | floor

test "work that lacked earth holds up no other field, and is finished once there's earth" {
  set_time_limit(3m)
  var farm = Farm()
  (upper, lower) = (flooded_field(edit farm), terrace(edit farm, 6))
  unfinished = each(Unfinished.all)
  if unfinished is :deep_notch {
    plant(edit farm, upper, 108)
    run(edit farm, 26)
  }

  plot = plot_at(farm, upper)
  notch = notches.outlets(farm, plot)[0]
  sunken = plot.cells.keys().min_by(cell => hill.heights[cell]) else panic("it has a floor")
  (cell, dug, role) = match unfinished {
    :shallow_notch => (notch, works.Role.notch(:drain), works.Role.notch(:shallow))
    :deep_notch => (notch, works.Role.notch(:shallow), works.Role.notch(:deep))
    :bank => (notches.downhill_sites(farm, plot)[0], works.Role.notch(:drain), works.Role.bank)
    :floor => (sunken, works.Role.wild, works.Role.floor)
  }

  farm.make(cell, dug)
  stroke(edit farm, :bank, vec2(20, 35), vec2(90, 35))
  farm.make(cell, role)
  farm.survey()
  expect farm.land.heap == 0 and farm.shortfall(cell) > 0

  // Cutting the lower field's notch gives a little earth, and the ditch gives plenty.
  var world = World(farm)
  help(edit world, Chores { carve: false }, 8)
  expect not sills(world.farm, lower).is_empty()
  stroke(edit world.farm, :ditch, vec2(20, 28), vec2(30, 40))
  help(edit world, Chores { carve: false }, 8)
  expect world.farm.is_in_field(upper)
  for one in plot.cells.keys() + notches.outlets(world.farm, plot) {
    expect world.farm.shortfall(one) <= 0
  }
}

test "a notch that waits for earth doesn't keep villagers from planting its own field" {
  var farm = Farm()
  field = flooded_field(edit farm)
  notch = notches.outlets(farm, plot_at(farm, field))[0]
  farm.make(notch, :notch(:drain))
  stroke(edit farm, :bank, vec2(20, 35), vec2(90, 35))
  var world = World(farm)
  help(edit world, Chores { carve: false }, 20)
  expect world.farm.land.heap == 0 and world.farm.shortfall(notch) > 0
  expect plants(world.farm, field).size == 108
  expect world.village.people.all(one => one.errand is none)
}
