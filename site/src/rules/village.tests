import json
import ./farm { Snapshot }
import ./helpers { flooded_field, plant, plants, ripen, run, set_sill, sills, terrace }
import ./tools { Tool }
import ./works { Sill }

fn work(edit farm: Farm, edit village: Village, seconds: Int, is_helping: Bool = true) {
  for _ in 0..seconds * ticks_per_second {
    farm.tick()
    village.tick(edit farm, is_helping)
  }
}

test "the villagers leave the hill alone until they're asked, and go home when they're let off" {
  var farm = Farm()
  var village = Village(farm)
  work(edit farm, edit village, 4, is_helping: false)
  expect farm.land.ground == hill.heights

  work(edit farm, edit village, 6)
  expect farm.plots.size == 1
  left = copy farm.land.ground
  work(edit farm, edit village, 6, is_helping: false)
  expect farm.land.ground == left and village.people.all(one => one.place == doorstep(one.home))
}

test "nobody plants or notches a field that's still being carved" {
  var farm = Farm()
  var village = Village(farm)
  for _ in 0..40 {
    work(edit farm, edit village, 1)
    digger =
      village.people.first_where(one => one.is_working() and one.errand?.tool == :hoe) else continue
    plot = farm.plot_at(lattice.nearest(digger.place)) else continue
    expect village.people.count(one => one.errand is some(errand) and plot.cells.has(errand.site))
      == 1
  }
}

test "left to themselves, they terrace the hill and reap enough to bring a neighbor" {
  set_time_limit(180s)
  var farm = Farm()
  var village = Village(farm)
  work(edit farm, edit village, 170)
  expect farm.plots.count(plot => plot.is_field()) >= 8
  expect farm.harvested_grams > 100_000 and village.people.size > 2
}

test "on a bare hill with all chores on, they reap 900,313 g in five minutes" {
  set_time_limit(6m)
  var farm = Farm()
  var village = Village(farm)
  work(edit farm, edit village, 300)
  expect farm.harvested_grams == 900_313
}

test "they keep every plot a field while the player wrecks the one that they're carving" {
  set_time_limit(120s)
  var farm = Farm()
  var village = Village(farm)
  work(edit farm, edit village, 14)
  digger = village.people.first_where(one => one.errand?.tool == :hoe) else panic("one is carving")
  place = digger.place
  var gesture = Gesture(edit farm, each(Tool.unmake, Tool.bank, Tool.hoe), place)
  for step in 0..60 {
    gesture.drag(edit farm, place.mix(lattice.center(hill.spring), F32(step) / 60))
    farm.tick()
    village.tick(edit farm, true)
  }

  work(edit farm, edit village, 25)
  expect farm.plots.size > 1 and farm.plots.all(plot => plot.is_field())
}

test "the third villager comes at 100 kg, and the last at 2,500" {
  (grams, people) = each((99_999, 2), (100_000, 3), (2_499_999, 7), (9_000_000, 8))
  saved =
    json.encode(Farm().snapshot()).replace(`"harvested_grams":0`, "\"harvested_grams\":{grams}")
  expect Village(Farm.restore(json.decode<Snapshot>(saved))).people.size == people
}

test "a villager who comes to mend a gap doesn't bank over what the player has since planted" {
  var farm = Farm()
  field = terrace(edit farm, 5)
  farm.make(field, :wild)
  run(edit farm, 9)
  var village = Village(farm)
  work(edit farm, edit village, 2)
  expect village.people.any(one => one.errand?.tool == :bank)

  farm.make(field, :floor)
  run(edit farm, 1)
  expect farm.plant(field)
  work(edit farm, edit village, 5)
  expect farm.works.roles[field] is :floor and farm.crops[field] is not none
}

test "a few ripe plants are reaped before their field is flooded or planted again" {
  set_time_limit(120s)
  var farm = Farm()
  field = flooded_field(edit farm)
  plant(edit farm, field, 10)
  ripen(edit farm, field)
  var village = Village(farm)
  for _ in 0..30 * ticks_per_second {
    farm.tick()
    village.tick(edit farm, true)
    if plants(farm, field).is_empty() { break }
    expect sills(farm, field) == [:notch(:drain)]
    expect plants(farm, field).all(rice => rice.is_ripe())
  }

  expect farm.harvested_grams > 6000
  work(edit farm, edit village, 20)
  expect plants(farm, field).size == 108
}

test "a villager on the way to flood a few plants reaps them instead, if they ripen meanwhile" {
  set_time_limit(120s)
  var farm = Farm()
  field = flooded_field(edit farm)
  plant(edit farm, field, 10)
  for (seconds, sill) in [(26, Sill.deep), (50, Sill.drain)] {
    run(edit farm, seconds)
    set_sill(edit farm, field, sill)
  }

  while plants(farm, field).any(rice => rice.growth < 179) { farm.tick() }
  var village = Village(farm)
  village.people[0].errand = village.find_errand(farm, Chores {}, village.people[0].place)
  expect village.people[0].errand?.tool == :notch(:shallow)

  for _ in 0..20 * ticks_per_second {
    if plants(farm, field).is_empty() { break }
    expect sills(farm, field) == [:notch(:drain)]
    farm.tick()
    village.tick(edit farm, true)
  }

  expect farm.harvested_grams > 6000
}
