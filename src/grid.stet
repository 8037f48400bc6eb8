// The cells of the map, which are numbered row by row from the north-west corner.

pub const columns = 26
pub const rows = 19
pub const cell_count = columns * rows

pub type Cell = Int where 0 <= it < cell_count

pub table Direction | across: Int | down: Int {
  north             | 0           | -1
  east              | 1           | 0
  south             | 0           | 1
  west              | -1          | 0
}

pub fn column(cell: Cell) -> Int { cell % columns }

pub fn row(cell: Cell) -> Int { cell / columns }

// Returns none for a position that's off the map.
pub fn cell_at(x: Int, y: Int) -> Cell? {
  if 0 <= x < columns and 0 <= y < rows { y * columns + x } else { none }
}

// Whether `to` is one step from `from` in this direction, with north at the top.
pub spec fn is_step(from: Cell, direction: Direction, to: Cell) -> Bool {
  match direction {
    :north => to == from - columns
    :east => to == from + 1 and to % columns != 0
    :south => to == from + columns
    :west => to == from - 1 and from % columns != 0
  }
}

pub fn neighbor(cell: Cell, direction: Direction) -> Cell? {
  claim every other: Cell { (result == other) == is_step(cell, direction, other) }
  claim if result is some(next) { distance(cell, next) == 1 }

  cell_at(column(cell) + direction.across, row(cell) + direction.down)
}

// The number of steps between two cells, if nothing is in the way.
pub fn distance(a: Cell, b: Cell) -> Int { (column(a) - column(b)).abs() + (row(a) - row(b)).abs() }

test "the map doesn't wrap around at its edges" {
  expect neighbor(0, :north) is none and neighbor(columns, :west) is none
  expect neighbor(columns - 1, :east) is none and neighbor(cell_count - 1, :south) is none
  expect neighbor(0, :east) == 1 and neighbor(0, :south) == columns
}
