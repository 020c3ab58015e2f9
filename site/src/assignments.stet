// Where the secretary has said that each cell's snow should go.
import ./grid { Cell, cell_count }
import ./neighborhood { Neighborhood }
import ./piles

// A pile is given by its place in the list of the map's piles.
pub type Target = pile(Size) | trucks

// A cell that has no target goes to the nearest pile.
pub data Assignments { targets: List<Target?> } where targets.size == cell_count

pub fn Assignments.new() -> Assignments { Assignments { targets: List.filled(cell_count, none) } }

// Only plowed cells are assigned, and only to piles that are there.
pub fn Assignments.suit(self, map: Neighborhood) -> Bool {
  claim result == every cell, target in @targets {
    (target is none or map.is_plowed(cell))
      and if target is some(:pile(pile)) { pile < piles.find(map).size }
  }

  pile_count = piles.find(map).size
  for cell, target in @targets {
    if target is not none and not map.is_plowed(cell) { return false }
    if target is some(:pile(pile)) and pile >= pile_count { return false }
  }

  true
}

// Gives this target to the plowed cells among these, in place of what they had.
pub fn Assignments.assign(edit self, cells: [Cell], target: Target?, map: Neighborhood) {
  claim every cell, was in old @targets {
    @targets[cell] == if cells.has(cell) and map.is_plowed(cell) { target } else { was }
  }

  for cell in cells {
    if map.is_plowed(cell) { @targets[cell] = target }
  }
}

// Follows a change to the map, and returns how many plowed cells lost their assignment because its
// pile is gone.
pub fn Assignments.carry_over(edit self, before: Neighborhood, after: Neighborhood) -> Int {
  claim @suit(after)
  claim every cell, was in old @targets {
    if after.is_plowed(cell) {
      is_carried(was, @targets[cell], piles.find(before), piles.find(after))
    } else {
      @targets[cell] is none
    }
  }

  (former, standing) = (piles.find(before), piles.find(after))
  heirs = former.map(cells => piles.heir_of(cells, standing))
  var dropped = 0
  for cell in 0..cell_count {
    invariant every other, was in old @targets {
      if other >= cell {
        @targets[other] == was
      } else if after.is_plowed(other) {
        is_carried(was, @targets[other], former, standing)
      } else {
        @targets[other] is none
      }
    }

    if not after.is_plowed(cell) {
      @targets[cell] = none
    } else if @targets[cell] is some(:pile(pile)) {
      @targets[cell] = heirs[pile].map(heir => Target.pile(heir))
      if heirs[pile] is none { dropped += 1 }
    }
  }

  dropped
}

// An assignment to a pile goes to that pile's heir, and any other stays as it was.
spec fn is_carried(
  was: Target?,
  now: Target?,
  former: [List<Cell>],
  standing: [List<Cell>],
) -> Bool {
  some(:pile(pile)) = was else return now == was
  pile < former.size and match now {
    some(:pile(heir)) => piles.is_heir(heir, former[pile], standing)
    some(:trucks) => false
    none => piles.is_heir(none, former[pile], standing)
  }
}

// One cell's assignment as it's saved. Columns and rows count from 1, and `to` is a pile's letter
// or "trucks".
pub data Entry { column: Int, row: Int, to: Text }
  where 1 <= column <= grid.columns and 1 <= row <= grid.rows

pub Assignments is StandIn {
  fn stand_in(self) -> List<Entry> {
    var entries = List<Entry>()
    for cell, assigned in @targets {
      to = name_of(assigned else continue)
      entries.push(Entry { column: grid.column_of(cell) + 1, row: grid.row_of(cell) + 1, to })
    }

    entries
  }

  fn from_stand_in(take entries: List<Entry>) -> Assignments? {
    var found = Assignments()
    for entry in entries {
      cell = grid.cell_at(entry.column - 1, entry.row - 1)
      if found.targets[cell] is not none { return none }
      found.targets[cell] = try target_named(entry.to)
    }

    found
  }
}

fn name_of(target: Target) -> Text {
  match target {
    :pile(pile) => piles.letter(pile)
    :trucks => "trucks"
  }
}

fn target_named(name: Str) -> Target? {
  if name == "trucks" { Target.trucks } else { Target.pile(try piles.lettered(name)) }
}
