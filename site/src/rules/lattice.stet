// The ground is a honeycomb of cells, each of one square meter. Hexagons that touch always share a
// side, so water can never slip between two corners of a bank.
import shading { Vec2, vec2 }

// Rows hold 117 and 116 cells in turn, which puts every cell's neighbors at the same six offsets.
pub const columns = 116
pub const rows = 72
const cells_in_two_rows = 2 * columns + 1
pub const cell_count = cells_in_two_rows * rows / 2

// Places are measured in the distance between two neighbors, with y running toward the viewer.
pub const row_spacing: F32 = 0.8660254

pub type Cell = Int where 0 <= it < cell_count

// The three neighbors that come later. Going over these for every cell visits each side once.
// The lattice wraps around at its edges, which are all far out in the lake.
pub fn later_neighbors(cell: Cell) -> [Cell; 3] {
  [(cell + 1) % cell_count, (cell + columns + 1) % cell_count, (cell + columns) % cell_count]
}

// They're in clockwise order, starting on the right.
pub fn neighbors(cell: Cell) -> [Cell; 6] {
  [
    (cell + 1) % cell_count,
    (cell + columns + 1) % cell_count,
    (cell + columns) % cell_count,
    (cell + cell_count - 1) % cell_count,
    (cell + cell_count - columns - 1) % cell_count,
    (cell + cell_count - columns) % cell_count,
  ]
}

pub proof fn touching_is_mutual(cell: Cell) {
  claim every other in neighbors(cell) { other != cell and neighbors(other).has(cell) }
}

pub fn center(cell: Cell) -> Vec2 {
  vec2(F32(2 * cell % cells_in_two_rows) / 2, F32(2 * cell / cells_in_two_rows) * row_spacing)
}

pub fn distance(cell: Cell, place: Vec2) -> F32 { (center(cell) - place).length() }

pub fn average(cells: [Cell]) -> Vec2 {
  var sum = Vec2.zero()
  for cell in cells { sum += center(cell) }
  sum / F32(cells.size)
}

type Row = Int where 0 <= it < rows

// The cell of this row that's nearest to x.
fn in_row(row: Row, x: F32) -> Cell {
  indent = row % 2
  column = (x + 0.5 - F32(indent) / 2).to_int_clamped(0, columns - indent)
  (row * cells_in_two_rows + indent) / 2 + column
}

pub fn nearest(place: Vec2) -> Cell {
  row = (place.y / row_spacing).to_int_clamped(0, rows - 2)
  (above, below) = (in_row(row, place.x), in_row(row + 1, place.x))
  if distance(above, place) <= distance(below, place) { above } else { below }
}

// The cells whose centers are in this circle, nearest first.
pub fn within(radius: F32, place: Vec2) -> List<Cell> {
  first_row = ((place.y - radius) / row_spacing).to_int_clamped(0, rows - 1)
  last_row = ((place.y + radius) / row_spacing + 1).to_int_clamped(0, rows - 1)
  var found = List<Cell>()
  for row in first_row..=last_row {
    for cell in in_row(row, place.x - radius)..=in_row(row, place.x + radius) {
      if distance(cell, place) <= radius { found.push(cell) }
    }
  }

  found.sorted_by(cell => distance(cell, place))
}
