// A neighborhood as lines of text, with a character for each cell. Plans are saved like this.
import ./grid
import ./neighborhood { Ground, Mark, Neighborhood, Square }

table symbol(ground: Ground, mark: Mark) -> u8 {
  :lawn      | :unmarked => '.'
  :lawn      | :hydrant  => 'H'
  :lawn      | :corner   => 'X'
  :pile_lawn | :unmarked => 'o'
  :pile_lawn | :hydrant  => 'h'
  :pile_lawn | :corner   => 'x'
  :pavement  | :unmarked => '='
  :pavement  | :hydrant  => '!'
  :pavement  | :corner   => '+'
  :building  | :unmarked => '#'
  :building  | :hydrant  => '$'
  :building  | :corner   => '%'
}

fn square_for(character: u8) -> Square? {
  claim every square: Square {
    (result == square) == (symbol(square.ground, square.mark) == character)
  }

  for ground in Ground.all {
    for mark in Mark.all {
      if symbol(ground, mark) == character { return Square { ground, mark } }
    }
  }

  none
}

pub fn write(map: Neighborhood) -> List<Text> {
  claim spell_out(result, map)

  var lines: List<Text> = List.filled(grid.rows, "")
  for cell, square in map.squares {
    invariant every row, line in lines {
      line.size == (cell - row * grid.columns).clamp(0, grid.columns)
    }

    lines[grid.row_of(cell)].push(symbol(square.ground, square.mark))
  }

  lines
}

// The lines give every cell of the map, and nothing more.
spec fn spell_out(lines: [Text], map: Neighborhood) -> Bool {
  lines.size == grid.rows
    and (every line in lines { line.size == grid.columns })
    and every cell, square in map.squares { give(lines, cell, square) }
}

spec fn give(lines: [Text], cell: grid.Cell, square: Square) -> Bool {
  lines[grid.row_of(cell)][grid.column_of(cell)] == symbol(square.ground, square.mark)
}

// Returns none if the lines aren't just the grid's size, or have a character that stands for
// nothing.
pub fn read(lines: [Text]) -> Neighborhood? {
  claim if result is some(found) { spell_out(lines, found) }
  claim (result is not none)
    == (lines.size == grid.rows and every line in lines {
      line.size == grid.columns
        and every character in line.bytes { square_for(character) is not none }
    })

  if lines.size != grid.rows { return none }
  var map = Neighborhood()
  for row, line in lines {
    if line.size != grid.columns { return none }
    for column, character in line.bytes {
      map.squares[grid.cell_at(column, row)] = try square_for(character)
    }
  }

  map
}

// Every map that's saved opens as the same map.
pub proof fn reads_back(map: Neighborhood) {
  claim read(write(map)) == map

  lines = write(map)
  prove every row in 0..grid.rows {
    every column in 0..grid.columns {
      square_for(lines[row][column]) == map.squares[grid.cell_at(column, row)]
    }
  }
}
