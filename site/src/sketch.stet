// A neighborhood as lines of text, with a character for each cell. Plans are saved like this.
import ./grid
import ./neighborhood { Ground, Neighborhood, Square }

table symbol(ground: Ground, has_hydrant: Bool, is_corner: Bool) -> u8 {
  :lawn      | false | false => '.'
  :lawn      | true  | false => 'H'
  :lawn      | false | true  => 'X'
  :lawn      | true  | true  => 'B'
  :pile_lawn | false | false => 'o'
  :pile_lawn | true  | false => 'h'
  :pile_lawn | false | true  => 'x'
  :pile_lawn | true  | true  => 'b'
  :pavement  | false | false => '='
  :pavement  | true  | false => '!'
  :pavement  | false | true  => '+'
  :pavement  | true  | true  => '*'
  :building  | false | false => '#'
  :building  | true  | false => '$'
  :building  | false | true  => '%'
  :building  | true  | true  => '&'
}

fn symbol_of(square: Square) -> u8 { symbol(square.ground, square.has_hydrant, square.is_corner) }

fn square_for(character: u8) -> Square? {
  claim every square: Square { (result == square) == (symbol_of(square) == character) }

  for ground in Ground.all {
    for has_hydrant in [false, true] {
      for is_corner in [false, true] {
        square = Square { ground, has_hydrant, is_corner }
        if symbol_of(square) == character { return square }
      }
    }
  }

  none
}

pub fn write(map: Neighborhood) -> List<Text> {
  claim spell_out(result, map)

  var lines: List<Text> = List.filled(grid.rows, "")
  for cell, square in map.squares {
    invariant every row, line in lines {
      line.size == (cell - row * grid.columns).clamp(0, grid.columns)
    }

    lines[grid.row_of(cell)].push(symbol_of(square))
  }

  lines
}

// The lines give every cell of the map, and nothing more.
spec fn spell_out(lines: [Text], map: Neighborhood) -> Bool {
  lines.size == grid.rows
    and (every line in lines { line.size == grid.columns })
    and every cell, square in map.squares { give(lines, cell, square) }
}

spec fn give(lines: [Text], cell: grid.Cell, square: Square) -> Bool {
  lines[grid.row_of(cell)][grid.column_of(cell)] == symbol_of(square)
}

// Returns none if the lines aren't just the grid's size, or have a character that stands for
// nothing.
pub fn read(lines: [Text]) -> Neighborhood? {
  claim if result is some(found) { spell_out(lines, found) }
  claim (result is not none)
    == (lines.size == grid.rows and every line in lines {
      line.size == grid.columns
        and every character in line.bytes { square_for(character) is not none }
    })

  if lines.size != grid.rows { return none }
  var map = Neighborhood()
  for row, line in lines {
    if line.size != grid.columns { return none }
    for column, character in line.bytes {
      map.squares[grid.cell_at(column, row)] = try square_for(character)
    }
  }

  map
}

// Every map that's saved opens as the same map.
pub proof fn reads_back(map: Neighborhood) {
  claim read(write(map)) == map

  lines = write(map)
  prove every row in 0..grid.rows {
    every column in 0..grid.columns {
      square_for(lines[row][column]) == map.squares[grid.cell_at(column, row)]
    }
  }
}
