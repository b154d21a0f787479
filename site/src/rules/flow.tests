import shading { vec2 }

fn run(edit land: Land, ticks: Int) {
  var flow = Flow()
  for _ in 0..ticks { flow.tick(edit land) }
}

test "water on the bare hill runs down to the lake, but for a film that clings" {
  var land = Land(hill.heights)
  land.add_water(hill.spring, 3000 * mm, :spring)
  run(edit land, 30)
  expect land.ran_off < 30 * mm

  run(edit land, 900)
  expect land.ran_off > 2500 * mm and land.water.all(depth => depth < mm)
}

test "water in a pit comes level, and stays there" {
  var land = Land(hill.heights)
  pit = lattice.within(4, vec2(40, 30))
  for cell in pit { land.grade(cell, hill.lake_level) }
  land.add_water(pit[9], pit.size * 50 * mm, :rain)
  run(edit land, 300)
  for cell in pit { expect 49 * mm < land.water[cell] < 51 * mm }
  expect land.ran_off == 0
}
