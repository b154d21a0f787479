test "the hill doesn't reach the edges, where the lattice wraps around" {
  for cell in cells {
    for other in lattice.neighbors(cell) {
      expect lattice.distance(other, lattice.center(cell)) < 1.01
    }
  }
}

test "the spring is near the top of a hill that has room for nine terraces" {
  expect has(spring) and tier(spring) == 9
  for number in 0..9 { expect cells.count(cell => tier(cell) == number) > 100 }
}
