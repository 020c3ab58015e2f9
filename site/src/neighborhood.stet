// What has been painted on each cell, and what that means for snow.
import ./grid { Cell, cell_count }
import ./sketch

pub type Ground = lawn | pavement | pile_lawn | building

// Both marks lie over the ground, so painting a pile across a hydrant doesn't remove the hydrant.
pub data Square { ground: Ground = :lawn, has_hydrant: Bool = false, is_corner: Bool = false }

// A plow clears just the cells that it can drive over. A hydrant blocks it, but a corner doesn't.
pub fn Square.is_plowed(self) -> Bool { @ground == :pavement and not @has_hydrant }

pub data Neighborhood { squares: List<Square> } where squares.size == cell_count

pub Neighborhood is StandIn {
  fn stand_in(self) -> List<Text> { sketch.write(self) }

  fn from_stand_in(take lines: List<Text>) -> Neighborhood? { sketch.read(lines) }
}

pub fn Neighborhood.new() -> Neighborhood {
  Neighborhood { squares: List.filled(cell_count, Square {}) }
}

pub fn Neighborhood.is_plowed(self, cell: Cell) -> Bool { @squares[cell].is_plowed() }

// The cells whose squares pass a test, in reading order.
pub fn Neighborhood.cells_where(self, is_wanted: pure fn(Square) -> Bool) -> List<Cell> {
  claim every cell: Cell { result.has(cell) == is_wanted(@squares[cell]) }
  claim result.size == @squares.count(is_wanted)

  var found = List<Cell>()
  for cell, square in @squares {
    if is_wanted(square) { found.push(cell) }
  }

  found
}

// A corner has to stay clear, and so do a hydrant and the eight cells around it.
pub spec fn Neighborhood.must_stay_clear(self, cell: Cell) -> Bool {
  @squares[cell].is_corner
    or any other: Cell { @squares[other].has_hydrant and grid.touch(cell, other) }
}

// For each cell, whether it has to stay clear.
pub fn Neighborhood.keep_clear(self) -> List<Bool> {
  claim result.size == cell_count
  claim every cell: Cell { result[cell] == @must_stay_clear(cell) }

  hydrants = @cells_where(square => square.has_hydrant)
  List.filled_by(cell_count, cell => {
    @squares[cell].is_corner or hydrants.any(hydrant => grid.touch(cell, hydrant))
  })
}

pub fn Neighborhood.keep_clear_cells(self) -> List<Cell> {
  claim every cell: Cell { result.has(cell) == @must_stay_clear(cell) }

  var found = List<Cell>()
  for cell, is_clear in @keep_clear() {
    if is_clear { found.push(cell) }
  }

  found
}
