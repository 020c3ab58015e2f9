// The grid that a neighborhood is painted on. Cells are numbered in reading order.

pub const columns = 48
pub const rows = 26
pub const cell_count = columns * rows

// The length of a cell's side.
pub const cell_feet = 10

pub type Cell = Int where 0 <= it < cell_count

pub fn column_of(cell: Cell) -> Int { cell % columns }

pub fn row_of(cell: Cell) -> Int { cell / columns }

pub fn cell_at(column: Int, row: Int) -> Cell {
  require 0 <= column < columns and 0 <= row < rows

  row * columns + column
}

// Whether two cells share a side. A plow can't squeeze between cells that meet only at a corner.
pub fn share_side(a: Cell, b: Cell) -> Bool {
  (column_of(a) - column_of(b)).abs() + (row_of(a) - row_of(b)).abs() == 1
}

// Whether two cells are the same, or meet at a side or a corner.
pub fn touch(a: Cell, b: Cell) -> Bool {
  (column_of(a) - column_of(b)).abs() <= 1 and (row_of(a) - row_of(b)).abs() <= 1
}

pub fn neighbors(cell: Cell) -> List<Cell> {
  claim every other: Cell { result.has(other) == share_side(cell, other) }

  var found = List<Cell>()
  if row_of(cell) > 0 { found.push(cell - columns) }
  if column_of(cell) > 0 { found.push(cell - 1) }
  if column_of(cell) < columns - 1 { found.push(cell + 1) }
  if row_of(cell) < rows - 1 { found.push(cell + columns) }
  found
}
