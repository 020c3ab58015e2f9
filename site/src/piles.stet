// Finds the piles. Each is one connected patch of the lawn that may take snow.
import ./grid { Cell, cell_count }
import ./neighborhood { Neighborhood }

// A pile's place in the list that `find` gives, counting from 0. People see it as a letter.
pub type PileNumber = Size

pub spec fn may_pile_on(map: Neighborhood, cell: Cell) -> Bool {
  map.squares[cell].ground == :pile_lawn and not map.must_stay_clear(cell)
}

// Each cell after the first shares a side with an earlier one, so snow that's left on any cell can
// spread to all the rest without leaving the pile.
pub spec fn is_connected(pile: [Cell]) -> Bool {
  pile.size > 0 and every later in 1..pile.size {
    any earlier in 0..later { grid.share_side(pile[earlier], pile[later]) }
  }
}

// The pile takes in all the lawn beside it that may have snow, so no patch is split in two.
pub spec fn is_whole(pile: [Cell], map: Neighborhood) -> Bool {
  every cell in pile {
    every other: Cell {
      if grid.share_side(cell, other) and may_pile_on(map, other) { pile.has(other) }
    }
  }
}

spec fn one_if(condition: Bool) -> Int {
  if condition { 1 } else { 0 }
}

spec fn times_in(pile: [Cell], cell: Cell) -> Int { pile.count(other => other == cell) }

spec fn piles_with(piles: [List<Cell>], cell: Cell) -> Int {
  piles.sum(pile => times_in(pile, cell))
}

// No cell is left out, and none counts twice toward a capacity.
pub spec fn cover_lawn(piles: [List<Cell>], map: Neighborhood) -> Bool {
  every cell: Cell { piles_with(piles, cell) == one_if(may_pile_on(map, cell)) }
}

// The cells of each pile. The piles are in the reading order of their first cells.
pub fn find(map: Neighborhood) -> List<List<Cell>> {
  claim every pile in result {
    every cell in pile { may_pile_on(map, cell) }
  }

  claim every pile in result { is_connected(pile) and is_whole(pile, map) }
  claim cover_lawn(result, map)

  keep_clear = map.keep_clear()
  var is_free = List.filled_by(cell_count, cell => {
    map.squares[cell].ground == :pile_lawn and not keep_clear[cell]
  })

  var piles = List<List<Cell>>()
  for start in 0..cell_count {
    invariant every cell: Cell {
      if is_free[cell] { cell >= start and may_pile_on(map, cell) }
    }

    invariant every cell: Cell {
      piles_with(piles, cell) + one_if(is_free[cell]) == one_if(may_pile_on(map, cell))
    }

    // What's still free doesn't border any pile that has been found.
    invariant every cell: Cell {
      every other: Cell {
        if is_free[cell] and grid.share_side(cell, other) and may_pile_on(map, other) {
          is_free[other]
        }
      }
    }

    if is_free[start] { piles.push(take_patch(edit is_free, start)) }
  }

  piles
}

// Returns the free cells that are connected to `start`, which are then no longer free.
fn take_patch(edit is_free: List<Bool>, start: Cell) -> List<Cell> {
  require is_free.size == cell_count and is_free[start]
  claim is_free.size == cell_count and not is_free[start]
  claim every cell: Cell {
    times_in(result, cell) + one_if(is_free[cell]) == one_if((old is_free)[cell])
  }

  claim is_connected(result)
  claim every cell in result {
    every other: Cell {
      if grid.share_side(cell, other) { not is_free[other] }
    }
  }

  claim every cell: Cell {
    result.has(cell) == ((old is_free)[cell] and not is_free[cell])
  }

  claim every cell in result { (old is_free)[cell] }
  claim every cell: Cell {
    if is_free[cell] { (old is_free)[cell] }
  }

  var patch: List<Cell> = [start], visited = 0
  is_free[start] = false
  while visited < patch.size {
    for cell in grid.neighbors(patch[visited]) {
      if is_free[cell] {
        is_free[cell] = false
        patch.push(cell)
      }
    }

    visited += 1
  }

  patch
}

pub spec fn shared_cells(a: [Cell], b: [Cell]) -> Int { a.count(cell => b.has(cell)) }

// A pile's heir has the most of its cells, and the earlier letter in a tie. There's none only if no
// pile has any of them.
pub spec fn is_heir(heir: PileNumber?, former: [Cell], among: [List<Cell>]) -> Bool {
  pile = heir else return every cells in among { shared_cells(former, cells) == 0 }
  pile < among.size and shared_cells(former, among[pile]) > 0 and every other, cells in among {
    shared_cells(former, cells) + one_if(other < pile) <= shared_cells(former, among[pile])
  }
}

// What a pile that had these cells has become, now that the map has been painted on.
pub fn heir_of(former: [Cell], among: [List<Cell>]) -> PileNumber? {
  claim is_heir(result, former, among)

  var heir: PileNumber? = none, most = 0
  for pile, cells in among {
    invariant if heir is some(best) {
      best < pile and most > 0 and most == shared_cells(former, among[best])
    } else {
      most == 0
    }

    shared = former.count(cell => cells.has(cell))
    if shared > most {
      heir = pile
      most = shared
    }
  }

  heir
}

// Piles are lettered as a spreadsheet's columns are: A to Z, and then AA.
pub fn letter(pile: PileNumber) -> Text {
  last = "{Char(u8('A' + pile % 26))}"
  if pile < 26 { last } else { letter(pile / 26 - 1) + last }
}

// The pile that has this letter. No map has room for so many piles that one needs three.
pub fn lettered(name: Str) -> PileNumber? {
  if not name.bytes.all(character => character is 'A'..='Z') { return none }
  match name.bytes {
    [only] => Int(only - 'A')
    [first, second] => (Int(first - 'A') + 1) * 26 + Int(second - 'A')
    else => none
  }
}
