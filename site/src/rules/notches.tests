import shading { vec2 }
import ./chores { Chores }
import ./helpers { cut_shared_notch, help, plot_at, run, split_terrace, tap }
import ./weather { ticks_per_second }
import ./world { World }

const no_carving = Chores { carve: false }

fn has_notch_to_lower_tier(farm: Farm, field: Cell) -> Bool {
  outlets(farm, plot_at(farm, field))
    .any(notch => neighbors(notch).any(next => floor_height(next) < floor_height(field)))
}

test "villagers give each half its own notch, where the two have only one between them" {
  set_time_limit(5m)
  var farm = Farm()
  (left, right) = split_terrace(edit farm)
  _ = cut_shared_notch(edit farm)
  var world = World(farm)
  help(edit world, no_carving, 240)
  expect has_notch_to_lower_tier(world.farm, left) and has_notch_to_lower_tier(world.farm, right)
  expect world.farm.harvested_grams >= 100_000
}

test "villagers don't fight over the notch between two crops of different ages" {
  set_time_limit(5m)
  var farm = Farm()
  _ = split_terrace(edit farm)
  for at in [vec2(46, 14), vec2(58, 13)] { expect tap(edit farm, :notch(:shallow), at) is none }
  shared = cut_shared_notch(edit farm)
  run(edit farm, 10)
  expect tap(edit farm, :plant, vec2(58, 13)) is none

  var world = World(farm), resets = 0
  for _ in 0..240 * ticks_per_second {
    before = world.farm.works.roles[shared]
    world.tick(true, chores: no_carving)
    if world.farm.works.roles[shared] != before { resets += 1 }
  }

  expect resets <= 12 and world.farm.harvested_grams >= 100_000
}
