// Reap's press, which clears a field that's ready, and its circle.
import shading { Vec2, vec2 }
import ./chores { Chores }
import ./farm { Farm }
import ./helpers {
  flooded_field, help, help_until_partway, plant, plants, plot_at, ripe_field, ripen, run, set_sill,
  stroke, tap, tap_cell, two_ripe_fields,
}
import ./hill
import ./lattice { Cell }
import ./needs { Need }
import ./notches
import ./permit { Permit }
import ./rice { Rice }
import ./tools { Gesture }
import ./world { World }

const middle: Vec2 = vec2(52, 15.6)
const left_end: Vec2 = vec2(46, 14)
const right_end: Vec2 = vec2(58, 13)

fn standing(farm: Farm) -> Int { farm.crops.count(crop => crop is not none) }

fn need(farm: Farm, field: Cell) -> Need { needs.condition(farm, plot_at(farm, field)).need }

test "one tap anywhere on a ripe field's floor reaps it all, and a second finds nothing" {
  set_time_limit(120s)
  var ripe = Farm()
  field = ripe_field(edit ripe)
  for at in [middle, left_end, right_end] + plot_at(ripe, field).cells.map(lattice.center) {
    var farm = copy ripe
    expect tap(edit farm, :reap, at) is none
    expect standing(farm) == 0 and farm.harvested_grams == 69_912
    expect need(farm, field) is :planting
    expect tap(edit farm, :reap, at) == :not_ripe and farm.harvested_grams == 69_912
  }
}

test "a tap spares seedlings, and once they're ripe it reaps them from the field's far end" {
  set_time_limit(120s)
  var farm = Farm()
  field = flooded_field(edit farm)
  expect tap(edit farm, :plant, left_end) is none and standing(farm) == 45
  expect tap(edit farm, :reap, left_end) == :not_ripe and standing(farm) == 45

  ripen(edit farm, field)
  expect lattice.within(tools.crop_radius, right_end).all(cell => farm.crops[cell] is none)
  expect tap(edit farm, :reap, right_end) is none
  expect standing(farm) == 0 and farm.harvested_grams == 29_250
}

test "the next field loses only what's in the circle, even if the drag enters it" {
  set_time_limit(120s)
  var tapped = Farm()
  (upper, lower) = two_ripe_fields(edit tapped)
  expect need(tapped, lower) is :reaping
  var dragged = copy tapped

  expect tap(edit tapped, :reap, middle) is none
  expect plants(tapped, upper).is_empty() and plants(tapped, lower).size == 75
  expect tapped.harvested_grams == 78_476

  stroke(edit dragged, :reap, middle, vec2(52, 21))
  expect plants(dragged, upper).is_empty() and plants(dragged, lower).size == 59
  expect dragged.harvested_grams == 87_830
}

test "a tap on a ripe field's bank takes only the circle" {
  set_time_limit(120s)
  var farm = Farm()
  _ = ripe_field(edit farm)
  expect tap(edit farm, :reap, vec2(52, 17)) is none
  expect standing(farm) == 81 and farm.harvested_grams == 17_518
}

test "a tap in a plot that's no field takes only the circle" {
  set_time_limit(120s)
  var farm = Farm()
  field = ripe_field(edit farm)
  _ = tap(edit farm, :unmake, vec2(60, 13))
  expect plants(farm, field).size == 78 and need(farm, field) is :mending
  before = standing(farm)
  expect tap(edit farm, :reap, left_end) is none
  expect plants(farm, field).size == 33 and farm.harvested_grams == 29_250
  expect standing(farm) == before - 45
}

test "one tap reaps a staked field that has no notch, and leaves its flag" {
  set_time_limit(120s)
  var farm = Farm()
  field = ripe_field(edit farm)
  [notch] = notches.outlets(farm, plot_at(farm, field)) else panic("it has one notch")
  expect tap_cell(edit farm, :bank, notch) is none
  expect tap(edit farm, :stake, middle) is none
  expect tap(edit farm, :reap, middle) is none and farm.harvested_grams == 69_912
  expect farm.flags.keys() == [lattice.nearest(middle)] and need(farm, field) is :notching
}

// The field's last cells are planted once the others are ripe.
fn field_with_seedlings(edit farm: Farm, seedlings: Size) -> Cell {
  field = ripe_field(edit farm, count: 108 - seedlings)
  set_sill(edit farm, field, :shallow)
  run(edit farm, 5)
  plant(edit farm, field, seedlings)
  field
}

// Had the circle gone first, over a tenth of what it left would be seedlings.
test "a ready field gives up all of its ripe rice, and keeps the few plants that are growing" {
  set_time_limit(120s)
  var farm = Farm()
  field = field_with_seedlings(edit farm, 10)
  expect need(farm, field) is :reaping
  expect tap(edit farm, :reap, left_end) is none
  expect plants(farm, field) == List.filled(10, Rice {})
}

test "with one more seedling the field isn't ready, and a tap takes only the circle" {
  set_time_limit(120s)
  var farm = Farm()
  field = field_with_seedlings(edit farm, 11)
  expect need(farm, field) is not :reaping
  ripe =
    lattice.within(tools.crop_radius, left_end).count(cell => farm.crops[cell]?.is_ripe() == true)
  expect tap(edit farm, :reap, left_end) is none
  expect 0 < ripe <= 45 and standing(farm) == 108 - ripe
}

test "a field that ripens under a held Reap loses only the circle" {
  set_time_limit(120s)
  var farm = Farm()
  field = flooded_field(edit farm)
  plant(edit farm, field, 108)
  var held = Gesture(edit farm, :reap, middle)
  ripen(edit farm, field)
  held.drag(edit farm, middle + vec2(0.001, 0))
  expect held.finish(edit farm) is none and standing(farm) == 108 - 33
}

test "a villager's press in a ready field takes only the circle, even with nothing barred" {
  set_time_limit(120s)
  var farm = Farm()
  _ = ripe_field(edit farm)
  _ = Gesture(edit farm, :reap, middle, permit: Permit(farm, Chores {}))
  expect standing(farm) == 108 - 33
}

test "a tap in a field that a villager is reaping brings in the rest, and nothing counts twice" {
  set_time_limit(120s)
  var farm = Farm()
  _ = ripe_field(edit farm)
  var world = World(farm)
  only_reaping = Chores { carve: false, mend: false, set_notches: false, plant: false }
  help_until_partway(edit world, only_reaping, :reap)
  expect 0 < standing(world.farm) < 108

  // The rice may have weakened or gained silt while the villager walked.
  var one_by_one = copy world.farm
  for cell in hill.cells { one_by_one.reap(cell) }
  expect tap(edit world.farm, :reap, middle) is none and standing(world.farm) == 0
  help(edit world, only_reaping, 10)
  expect world.farm.harvested_grams == one_by_one.harvested_grams
  expect world.village.people.all(one => one.errand is none)
}
