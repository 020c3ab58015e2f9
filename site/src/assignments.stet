// Where the secretary has said that each cell's snow should go.
import ./destinations { Destination }
import ./grid { Cell, cell_count }
import ./neighborhood { Neighborhood }
import ./piles

// A cell has none if it isn't assigned.
pub data Assignments { by_cell: List<Destination?> } where by_cell.size == cell_count

pub fn Assignments.new() -> Assignments { Assignments { by_cell: List.filled(cell_count, none) } }

// Only plowed cells are assigned, and only to piles that are there.
pub fn Assignments.suit(self, map: Neighborhood) -> Bool {
  claim result == every cell, assigned in @by_cell {
    (assigned is none or map.is_plowed(cell))
      and if assigned is some(:pile(pile)) { pile < piles.find(map).size }
  }

  pile_count = piles.find(map).size
  for cell, assigned in @by_cell {
    if assigned is not none and not map.is_plowed(cell) { return false }
    if assigned is some(:pile(pile)) and pile >= pile_count { return false }
  }

  true
}

// Assigns the plowed cells among these, in place of what they had. None clears them.
pub fn Assignments.assign(edit self, cells: [Cell], to: Destination?, map: Neighborhood) {
  claim every cell, was in old @by_cell {
    @by_cell[cell] == if cells.has(cell) and map.is_plowed(cell) { to } else { was }
  }

  for cell in cells {
    if map.is_plowed(cell) { @by_cell[cell] = to }
  }
}

// Follows a change to the map, and returns how many plowed cells lost their assignment because its
// pile is gone.
pub fn Assignments.carry_over(edit self, before: Neighborhood, after: Neighborhood) -> Int {
  claim @suit(after)
  claim every cell, was in old @by_cell {
    if after.is_plowed(cell) {
      is_carried(was, @by_cell[cell], piles.find(before), piles.find(after))
    } else {
      @by_cell[cell] is none
    }
  }

  (former, standing) = (piles.find(before), piles.find(after))
  heirs = former.map(cells => piles.heir_of(cells, standing))
  var dropped = 0
  for cell in 0..cell_count {
    invariant every other, was in old @by_cell {
      if other >= cell {
        @by_cell[other] == was
      } else if after.is_plowed(other) {
        is_carried(was, @by_cell[other], former, standing)
      } else {
        @by_cell[other] is none
      }
    }

    if not after.is_plowed(cell) {
      @by_cell[cell] = none
    } else if @by_cell[cell] is some(:pile(pile)) {
      @by_cell[cell] = heirs[pile].map(heir => Destination.pile(heir))
      if heirs[pile] is none { dropped += 1 }
    }
  }

  dropped
}

// An assignment to a pile goes to that pile's heir, and any other stays as it was.
spec fn is_carried(
  was: Destination?,
  now: Destination?,
  former: [List<Cell>],
  standing: [List<Cell>],
) -> Bool {
  some(:pile(pile)) = was else return now == was
  pile < former.size and match now {
    some(:pile(heir)) => piles.is_heir(heir, former[pile], standing)
    some(:trucks) => false
    none => piles.is_heir(none, former[pile], standing)
  }
}

// One cell's assignment as it's saved. Columns and rows count from 1, and `to` is a pile's letter
// or "trucks".
pub data Entry { column: Int, row: Int, to: Text }
  where 1 <= column <= grid.columns and 1 <= row <= grid.rows

pub Assignments is StandIn {
  fn stand_in(self) -> List<Entry> {
    var entries = List<Entry>()
    for cell, assigned in @by_cell {
      to = name_of(assigned else continue)
      entries.push(Entry { column: grid.column_of(cell) + 1, row: grid.row_of(cell) + 1, to })
    }

    entries
  }

  fn from_stand_in(take entries: List<Entry>) -> Assignments? {
    var found = Assignments()
    for entry in entries {
      cell = grid.cell_at(entry.column - 1, entry.row - 1)
      if found.by_cell[cell] is not none { return none }
      found.by_cell[cell] = try destination_named(entry.to)
    }

    found
  }
}

fn name_of(destination: Destination) -> Text {
  match destination {
    :pile(pile) => piles.letter(pile)
    :trucks => "trucks"
  }
}

fn destination_named(name: Str) -> Destination? {
  if name == "trucks" { Destination.trucks } else { Destination.pile(try piles.lettered(name)) }
}
