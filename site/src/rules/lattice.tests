test "a cell is a neighbor of each of its neighbors" (cell: Cell) {
  for other in neighbors(cell) { expect neighbors(other).has(cell) }
  expect later_neighbors(cell)[..] == neighbors(cell)[..3]
}

test "away from the edges, the neighbors are the six cells that touch" {
  cell = nearest(vec2(each(20.0, 57.3), each(10.0, 11.0, 40.0)))
  expect neighbors(cell).sorted() == within(1.1, center(cell))[1..].sorted()
}

test "a place near a cell's center is in that cell" (cell: Cell) {
  expect nearest(center(cell) + vec2(0.3, -0.3)) == cell
  expect nearest(center(cell) + vec2(-0.45, 0.1)) == cell
}

test "a circle has the cells that a search of the whole lattice finds" (x: i8, y: i8) {
  place = vec2(F32(x), F32(y))
  everywhere = List<Cell>.filled_by(cell_count, cell => cell)
  expect within(4.2, place).sorted() == everywhere.filter(cell => distance(cell, place) <= 4.2)
}
