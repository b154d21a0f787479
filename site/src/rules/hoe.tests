import shading { vec2 }

// Drags the hoe along the slope, and returns the cell where it began.
fn drag(edit works: Works, edit land: Land, from: Int, to: Int) -> Cell {
  start = middle_of_tier(4, vec2(F32(from), 31)) else panic("tier 4 passes near here")
  var stroke = Stroke(works, start)
  for x in from..=to { stroke.carve(edit works, edit land, vec2(F32(x), 31)) }
  start
}

test "a stroke makes a level floor inside a bank, and pays for it with its own cut" {
  var works = Works(), land = Land(hill.heights)
  start = drag(edit works, edit land, 40, 60)
  floor = works.floor_at(start)
  expect floor.size > 80 and land.heap > 0
  for cell in floor {
    expect land.ground[cell] == 5_910_000
    for other in lattice.neighbors(cell) {
      expect floor.has(other) or land.ground[other] >= 6_190_000
    }
  }
}

test "a stroke that runs into another field leaves a bank between them" {
  var works = Works(), land = Land(hill.heights)
  first = drag(edit works, edit land, 60, 70)
  size = works.floor_at(first).size
  second = drag(edit works, edit land, 40, 65)
  expect works.floor_at(first).size == size
  expect works.floor_at(second).size > 50 and not works.floor_at(second).has(first)
}

test "a stroke that begins in a field extends it" {
  var works = Works(), land = Land(hill.heights)
  start = drag(edit works, edit land, 40, 45)
  size = works.floor_at(start).size
  _ = drag(edit works, edit land, 45, 65)
  expect works.floor_at(start).size > 2 * size
}

test "the hoe leaves the lake and the spring alone" {
  var works = Works(), land = Land(hill.heights)
  place = each(vec2(3, 58), lattice.center(hill.spring))
  var stroke = Stroke(works, lattice.nearest(place))
  stroke.carve(edit works, edit land, place)
  for cell in lattice.within(2, place) { expect land.ground[cell] == hill.heights[cell] }
}
