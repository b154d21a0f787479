import shading { vec2 }
import ./errands
import ./helpers { depths, plot_at, run, set_sill, stroke, terrace }
import ./needs
import ./rice { Stage }
import ./tools { Gesture }
import ./works { Sill }

test "with the whole spring running through, each sill holds two fields at a depth for one stage" {
  (sill, stage) =
    each((Sill.shallow, Stage.seedling), (Sill.deep, Stage.growing), (Sill.drain, Stage.ripening))
  var farm = Farm()
  both = [terrace(edit farm, 7), terrace(edit farm, 6)]
  for field in both { set_sill(edit farm, field, sill) }
  run(edit farm, 30)
  for field in both {
    (least, most) = depths(farm, field)
    expect stage.shallowest <= least * mm and most * mm < stage.deepest
  }
}

test "a field with no notch fills to the top of its bank" {
  var farm = Farm()
  field = terrace(edit farm, 7)
  run(edit farm, 30)
  expect depths(farm, field).0 >= 280
}

fn planted_field(edit farm: Farm) -> Cell {
  field = terrace(edit farm, 7)
  set_sill(edit farm, field, :shallow)
  run(edit farm, 6)
  farm.plant(field)
  field
}

test "a crop is raised by moving the sill, and can be reaped once, when it's ripe" {
  var farm = Farm()
  field = planted_field(edit farm)
  run(edit farm, 25)
  set_sill(edit farm, field, :deep)
  run(edit farm, 44)
  farm.reap(field)
  expect farm.harvested_grams == 0

  set_sill(edit farm, field, :drain)
  run(edit farm, 36)
  farm.reap(field)
  farm.reap(field)
  expect 660 < farm.harvested_grams < 720 and farm.crops[field] is none
}

test "rice can't be planted in a dry field, or in the stream" {
  var farm = Farm()
  run(edit farm, 3)
  for cell in hill.cells { farm.plant(cell) }
  expect farm.crops.all(crop => crop is none)

  var dry = Farm()
  field = terrace(edit dry, 7)
  dry.plant(field)
  expect dry.crops[field] is none
}

test "rice stops growing when its bank is lowered, even though its water is still right" {
  var farm = Farm()
  field = planted_field(edit farm)
  run(edit farm, 2)
  bank = hill.cells.last_where(cell => farm.works.roles[cell] is :bank) else panic("it has a bank")
  farm.land.grade(bank, farm.land.ground[bank] - 100 * mm)
  run(edit farm, 3)
  expect Stage.seedling.fit(farm.land.water[field]) is :right
  expect farm.crops[field] == Rice { growth: 4, vigor: 354 }
}

test "planting over a crop leaves it as it was" {
  var farm = Farm()
  field = planted_field(edit farm)
  run(edit farm, 2)
  expect not farm.plant(field)
  expect farm.crops[field] == Rice { growth: 4 }
}

test "silt makes one crop heavier, and then goes to the heap" {
  var farm = Farm()
  field = terrace(edit farm, 7)
  heap = farm.land.heap
  farm.land.grade(field, works.floor_height(field) + 10 * mm)
  for total in [1008, 1008 + 720] {
    farm.crops[field] = Rice { growth: 180 }
    expect farm.reap(field)
    expect farm.harvested_grams == total and farm.land.heap == heap
  }
}

test "rice outlasts leveling, and is lost when its cell is made anything else" {
  var farm = Farm()
  field = planted_field(edit farm)
  farm.make(field, :floor)
  expect farm.crops[field] == Rice {}
  farm.make(field, each(works.Role.wild, :bank, :notch(:drain)))
  expect farm.crops[field] is none
}

test "a save that has rice off the floors loses only that rice" {
  var farm = Farm()
  _ = planted_field(edit farm)
  var saved = farm.snapshot()
  saved.crops[hill.spring] = Rice {}
  expect Farm.restore(saved).crops == farm.crops
}

test "a second's spring, rain, soaking and sun are each entered under their own name" {
  // At its height the first storm drops 128 ml on each cell at each tick.
  (second, rain_per_cell, is_sunny) =
    each((60, 0, true), (180, 0, false), (250, 0, false), (270, 60 * 128, false), (290, 0, false))
  var farm = Farm(start_second: second)
  run(edit farm, 1)
  expect farm.land.from_spring == 1_440_000
  expect farm.land.from_rain == rain_per_cell * hill.cells.size
  expect farm.land.soaked > farm.land.dried and (farm.land.dried > 0) == is_sunny
}

test "turf soaks up five times as much as a floor" {
  var farm = Farm()
  field = terrace(edit farm, 5)
  for cell in [field, hill.spring] { farm.land.add_water(cell, 1000, :rain) }
  farm.soak()
  expect (farm.land.water[field], farm.land.water[hill.spring]) == (970, 850)
  expect (farm.land.soaked, farm.land.dried) == (180, 0)
}

test "a farm that's saved in a storm, with a crop and a harvest, reads back but for its currents" {
  var farm = Farm(start_second: weather.first_rain - 3)
  field = planted_field(edit farm)
  farm.crops[field + 1] = Rice { growth: 180 }
  farm.reap(field + 1)
  farm.land.lose_water(field, 7, :drying)
  run(edit farm, 1)
  expect farm.crops[field] is some(rice) and rice != Rice {}
  expect farm.harvested_grams >= 720 and farm.land.washed_away > 0

  restored = Farm.restore(json.decode<Snapshot>(json.encode(farm.snapshot())))
  expect restored == Farm { ..farm, flow: flow_at_rest(farm.land) }
}

type Millimeters = Int where 0 <= it <= 220
type Percent = Int where 0 <= it <= 100

test "the advice on depth agrees with how the plants fare, however uneven the water" (
  growth: rice.Growth,
  near: Millimeters,
  far: Millimeters,
  near_share: Percent,
) {
  var farm = Farm()
  field = terrace(edit farm, 7)
  set_sill(edit farm, field, :shallow)
  plot = plot_at(farm, field)
  cells = plot.cells.keys()
  for index, cell in cells {
    depth = if index * 100 < near_share * cells.size { near } else { far }
    farm.land.add_water(cell, depth * mm, :rain)
    farm.crops[cell] = Rice { growth }
  }

  advice = needs.condition(farm, plot)
  farm.tend_rice()
  weakened = cells.count(cell => farm.crops[cell]?.vigor != rice.full_vigor)
  match advice.need {
    :time => expect weakened * 10 <= cells.size
    :more_water => expect weakened > 0 and advice.depth < Rice { growth }.stage().shallowest
    :less_water => expect weakened > 0 and advice.depth > Rice { growth }.stage().deepest
    else => expect advice.need is :reaping and growth == 180
  }
}

type Area = Int where 0 <= it <= 36
type Patch { growth: rice.Growth, depth: Millimeters, area: Area }

test "whatever its ages and depths, a crop is called thriving only if nine plants in ten do" (
  patches: [Patch; 2],
) {
  var farm = Farm()
  field = terrace(edit farm, 7)
  set_sill(edit farm, field, :shallow)
  plot = plot_at(farm, field)
  var empty = plot.cells.keys()

  // The advice goes by the seedlings, and they have just what they want.
  for patch in patches[..] + [Patch { growth: 0, depth: 60, area: 27 }] {
    for _ in 0..patch.area {
      cell = empty.pop() else panic("the field has 108 cells")
      farm.land.add_water(cell, patch.depth * mm, :rain)
      farm.crops[cell] = Rice { growth: patch.growth }
    }
  }

  advice = needs.condition(farm, plot)
  farm.tend_rice()
  plants = farm.crops.filter_map(crop => crop)
  weakened = plants.filter(plant => plant.vigor < rice.full_vigor)
  if advice.need is :time { expect weakened.size * 10 <= plants.size }
  if advice.need is :evening_out { expect weakened.size * 10 > plants.size }
  expect (advice.misfits, advice.planted) == (weakened.size, plants.size)
  expect advice.has_ripe_misfit == weakened.any(plant => plant.growth == 180)
}

type Spacing = Int where 1 <= it <= 60

test "villagers reap all the ripe rice of any field that has no notch, however sparse" (
  x: Percent,
  y: Percent,
  across: Area,
  spacing: Spacing,
) {
  var farm = Farm()
  start = vec2(F32(x) + 4, F32(y) / 2 + 6)
  stroke(edit farm, :hoe, start, start + vec2(F32(across), 0))
  for plot in copy farm.plots {
    if not plot.is_field() { continue }

    cells = plot.cells.keys()
    for index in 0..cells.size by spacing { farm.crops[cells[index]] = Rice { growth: 180 } }
    while cells.any(cell => farm.crops[cell] is not none) {
      errand = errands.tending(farm, plot) else panic("the rice is left standing")
      expect errand.job is :reap

      before = farm.harvested_grams
      var sickle = Gesture(edit farm, :reap, errand.path[0])
      for place in errand.path { sickle.drag(edit farm, place) }
      expect farm.harvested_grams > before
    }
  }
}

test "a restored farm shows water running wherever it ran, before any time has passed" {
  var farm = Farm(start_second: each(0, weather.first_rain))
  for tier in each(List<Int>(), [7], [7, 6, 4]) {
    field = terrace(edit farm, tier)
    set_sill(edit farm, field, :shallow)
  }

  run(edit farm, 12)

  var restored = Farm.restore(farm.snapshot())
  streams = hill.cells.filter(
    cell => farm.works.roles[cell] is not :floor and farm.flow.outflow[cell] > 5000.0
  )
  expect streams.size > 10
  for cell in streams {
    expect restored.flow.outflow[cell] > farm.flow.outflow[cell] / 4.0
  }

  // That's only for show, and the water goes on just as it would from rest.
  var from_rest = Farm { ..restored, flow: Flow() }
  run(edit restored, 1)
  run(edit from_rest, 1)
  expect restored == from_rest
}

test "rice is planted, grows and is reaped under a flag as anywhere else" {
  var farm = Farm()
  field = terrace(edit farm, 7)
  var plain = copy farm
  expect farm.toggle_stake(field)
  raise_and_reap(edit farm, field)
  raise_and_reap(edit plain, field)
  expect farm.flags.keys() == [field] and Farm { ..farm, flags: Set() } == plain
}

fn raise_and_reap(edit farm: Farm, field: Cell) {
  set_sill(edit farm, field, :drain)
  run(edit farm, 6)
  expect farm.plant(field)
  farm.crops[field] = Rice { growth: 178 }
  run(edit farm, 1)
  expect farm.reap(field)
}

test "a saved flag comes back, unless it's off the floors" {
  var farm = Farm()
  field = terrace(edit farm, 7)
  expect farm.toggle_stake(field)
  bank = hill.cells.last_where(cell => farm.works.roles[cell] is :bank) else panic("it has a bank")
  stray = each(Int(bank), Int(hill.spring), -1, cell_count, Int(field))
  saved = json.encode(farm.snapshot())
  edited = saved.replace("\"flags\":[{field}]", "\"flags\":[{stray},{field}]")
  expect edited != saved
  expect Farm.restore(json.decode<Snapshot>(edited)).flags.keys() == [field]
}
