import shading { vec2 }
import ./helpers { run, set_sill, terrace }
import ./weather

// Drags the hoe along the slope, and returns the cell where it began.
fn drag(edit farm: Farm, from: Int, to: Int) -> Cell {
  start = middle_of_tier(4, vec2(F32(from), 31)) else panic("tier 4 passes near here")
  var stroke = Stroke(farm.works, start)
  for x in from..=to { stroke.carve(edit farm, vec2(F32(x), 31)) }
  start
}

test "a stroke makes a level floor inside a bank, and pays for it with its own cut" {
  var farm = Farm()
  start = drag(edit farm, 40, 60)
  floor = farm.works.floor_at(start)
  expect floor.size > 80 and farm.land.heap > 0
  for cell in floor {
    expect farm.land.ground[cell] == 5_910_000
    for other in lattice.neighbors(cell) {
      expect floor.has(other) or farm.land.ground[other] >= 6_190_000
    }
  }
}

test "a stroke that runs into another field leaves a bank between them" {
  var farm = Farm()
  first = drag(edit farm, 60, 70)
  size = farm.works.floor_at(first).size
  second = drag(edit farm, 40, 65)
  expect farm.works.floor_at(first).size == size
  expect farm.works.floor_at(second).size > 50 and not farm.works.floor_at(second).has(first)
}

test "a stroke that begins in a field extends it" {
  var farm = Farm()
  start = drag(edit farm, 40, 45)
  size = farm.works.floor_at(start).size
  _ = drag(edit farm, 45, 65)
  expect farm.works.floor_at(start).size > 2 * size
}

test "the hoe leaves the lake and the spring alone" {
  var farm = Farm()
  place = each(vec2(3, 58), lattice.center(hill.spring))
  var stroke = Stroke(farm.works, lattice.nearest(place))
  stroke.carve(edit farm, place)
  for cell in lattice.within(2, place) { expect farm.land.ground[cell] == hill.heights[cell] }
}

test "making a field longer leaves the silt under its rice" {
  var farm = Farm(start_second: weather.first_rain)
  field = terrace(edit farm, 7)
  set_sill(edit farm, field, :shallow)
  run(edit farm, 10)
  expect farm.plant(field) and farm.shortfall(field) < 0

  silted = farm.land.ground[field]
  var stroke = Stroke(farm.works, field)
  stroke.carve(edit farm, lattice.center(field))
  expect farm.land.ground[field] == silted
}
