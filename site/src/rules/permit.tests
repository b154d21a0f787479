import ./helpers {
  flooded_field, help, help_until_partway, make_with_no_earth, plant, plants, plot_at, run,
  set_sill, sills, split_terrace, tap_cell, terrace, two_ripe_fields,
}
import ./notches
import ./world { World }
import ./fields
import ./hill
import ./needs

fn stake(edit farm: Farm, field: Cell) { expect tap_cell(edit farm, :stake, field) is none }

test "reaping the field below takes nothing from a staked one, which the player can reap" {
  set_time_limit(5m)
  var farm = Farm()
  (upper, lower) = two_ripe_fields(edit farm)
  expect farm.crops.count(crop => crop?.is_ripe() == true) == 108 + 97
  stake(edit farm, upper)
  var world = World(farm)
  help(edit world, Chores { carve: false }, 30)
  expect not plants(world.farm, lower).any(rice => rice.is_ripe())
  expect plants(world.farm, upper).count(rice => rice.is_ripe()) == 108
  expect sills(world.farm, upper) == [:notch(:drain)]

  for cell in plot_at(farm, upper).cells { _ = tap_cell(edit world.farm, :reap, cell) }
  expect plants(world.farm, upper).is_empty() and world.farm.flags.has(upper)
}

test "villagers terrace the hill around a staked field, and leave it as it was" {
  set_time_limit(10m)
  var farm = Farm()
  field = terrace(edit farm, 7)
  set_sill(edit farm, field, :deep)
  stake(edit farm, field)
  var world = World(farm)
  help(edit world, Chores {}, 400)
  expect plot_at(world.farm, field).cells == plot_at(farm, field).cells
  expect plants(world.farm, field).is_empty() and sills(world.farm, field) == [:notch(:deep)]
  expect world.farm.plots.count(plot => plot.is_field() and not plot.cells.has(field)) >= 20
  expect world.farm.harvested_grams > 1_000_000
  expect needs.condition(world.farm, plot_at(world.farm, field)).is_left_to_player(true, Chores {})
}

test "a villager stops planting a field, and leaves it, as soon as it's staked" {
  var farm = Farm()
  field = flooded_field(edit farm)
  var world = World(farm)
  help_until_partway(edit world, Chores { carve: false }, :plant)
  planted = plants(world.farm, field).size
  stake(edit world.farm, field)
  world.tick(true, chores: Chores { carve: false })
  expect world.village.people.all(one => one.errand is none)

  help(edit world, Chores { carve: false }, 10)
  expect 0 < planted < 108 and plants(world.farm, field).size == planted
}

// Stakes the left half of a split terrace. Returns a cell of each half, and the bank between.
fn stake_left_half(edit farm: Farm) -> (Cell, Cell, List<Cell>) {
  (left, right) = split_terrace(edit farm)
  stake(edit farm, left)
  right_rim = notches.rim(farm, plot_at(farm, right))
  (left, right, notches.rim(farm, plot_at(farm, left)).filter(cell => right_rim.has(cell)))
}

test "a notch that's shared with a staked field isn't set, and its neighbor gets one of its own" {
  var farm = Farm()
  (left, right, shared) = stake_left_half(edit farm)
  notch = shared.first_where(cell => notches.can_cut(farm, cell)) else panic("there's room")
  farm.make(notch, :notch(:deep))
  var world = World(farm)
  help(edit world, Chores { carve: false }, 20)
  expect sills(world.farm, left) == [:notch(:deep)]
  expect sills(world.farm, right).filter(role => role != :notch(:deep)) == [:notch(:shallow)]
  expect plants(world.farm, right).size == plot_at(farm, right).cells.size
}

test "villagers mend a plot's own bank, but not one that it shares with a staked plot" {
  var farm = Farm()
  (_, right, shared) = stake_left_half(edit farm)
  own = notches.rim(farm, plot_at(farm, right)).filter(cell => not shared.has(cell))
  for cell in shared + own {
    farm.make(cell, :notch(:shallow))
    make_with_no_earth(edit farm, cell, :bank)
    expect farm.is_worn(cell)
  }

  farm.survey()
  var world = World(farm)
  help(edit world, Chores { carve: false }, 40)
  expect shared.all(cell => world.farm.land.ground[cell] == farm.land.ground[cell])
  expect own.all(cell => not fields.is_gap(world.farm.land, world.farm.works, cell))
  expect world.village.people.all(one => one.errand is none)
}

test "carving next to a staked plot that has lost its banks makes sound fields, and goes on" {
  set_time_limit(3m)
  var farm = Farm()
  field = terrace(edit farm, 8)
  _ = terrace(edit farm, 4)
  stake(edit farm, field)
  for cell in notches.rim(farm, plot_at(farm, field)) { farm.make(cell, :wild) }
  farm.survey()
  var world = World(farm)
  help(edit world, Chores { set_notches: false, plant: false }, 50)
  expect plot_at(world.farm, field).cells == plot_at(farm, field).cells
  expect notches.rim(farm, plot_at(farm, field)).all(cell => world.farm.works.roles[cell] is :wild)
  expect world.farm.plots.all(plot => plot.is_field() or plot.cells.has(field))
  expect world.farm.plots.any(plot => hill.tier(plot.first_cell) == 7)
}
