// The valley is a grid of cells, in rows from the ridge down to the mouth.

pub const columns = 104
pub const rows = 56
pub const cell_count = columns * rows

// Cold air is counted in whole liters. A cell covers 100 square meters, so this many liters lie a
// meter deep on it. Heights use the same unit, so that a depth can be added to one.
pub const meter = 100_000
pub const centimeter = meter / 100

pub type Cell = Int where 0 <= it < cell_count

pub fn column_of(cell: Cell) -> Int { cell % columns }
pub fn row_of(cell: Cell) -> Int { cell / columns }

// It's none outside the valley.
pub fn cell_at(column: Int, row: Int) -> Cell? {
  if 0 <= column < columns and 0 <= row < rows { row * columns + column } else { none }
}

pub fn distance_squared(a: Cell, b: Cell) -> Int {
  (across, down) = (column_of(a) - column_of(b), row_of(a) - row_of(b))
  across * across + down * down
}

// The cells from one to another, each of which touches the last by a side or a corner. Air only
// passes through sides, so a hedge along them has no leaks.
pub fn line(from: Cell, to: Cell) -> List<Cell> {
  (across, down) = (column_of(to) - column_of(from), row_of(to) - row_of(from))
  steps = max(max(across.abs(), down.abs()), 1)
  var cells = List<Cell>()
  for step in 0..=steps {
    rows_on = (2 * down * step + steps).floor_div(2 * steps)
    columns_on = (2 * across * step + steps).floor_div(2 * steps)
    cells.push(from + rows_on * columns + columns_on)
  }

  cells
}

// Whether two cells share a side. The end of one row doesn't touch the start of the next.
pub spec fn share_a_side(a: Cell, b: Cell) -> Bool {
  (column_of(a) - column_of(b)).abs() + (row_of(a) - row_of(b)).abs() == 1
}

// The cells to the west, east, north and south, of those that are in the valley.
pub fn neighbors(cell: Cell) -> List<Cell> {
  claim every other in result { share_a_side(cell, other) }

  [(-1, 0), (1, 0), (0, -1), (0, 1)].filter_map(
    ((across, down)) => cell_at(column_of(cell) + across, row_of(cell) + down)
  )
}

expect neighbors(211) == [210, 212, 107, 315] and neighbors(columns - 1) == [102, 207]
expect cell_at(3, 2) == 211 and column_of(211) == 3 and row_of(211) == 2
expect cell_at(columns, 0) is none and cell_at(0, -1) is none
expect distance_squared(0, 4 * columns + 3) == 25

test "a line joins its ends without a break" (from: Cell, to: Cell) {
  cells = line(from, to)
  expect cells.first() == from and cells.last() == to
  for k in 1..cells.size { expect distance_squared(cells[k - 1], cells[k]) <= 2 }
}
