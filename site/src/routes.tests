import ./grid { cell_at }
import ./helpers { drawn }
import ./piles
import ./scramble { scrambled_plan }

const pile: List<Cell> = [0]

test "snow goes around a building" {
  routes = find(Terrain(drawn(["o#=", "==="])), pile, 10)
  expect routes.ways[cell_at(2, 0)]?.steps == 4
  expect routes.path_from(cell_at(2, 0))
    == [cell_at(2, 0), cell_at(2, 1), cell_at(1, 1), cell_at(0, 1), cell_at(0, 0)]
}

test "snow crosses nothing but open pavement" {
  between = each("#", ".", "o", "x", "H", "h", "!", "$")
  expect find(Terrain(drawn(["o={between}="])), pile, 10).ways[3] is none
}

test "snow doesn't slip between two corners" {
  expect find(Terrain(drawn(["o#", "#="])), pile, 10).ways[cell_at(1, 1)] is none
}

test "a route can be as long as the limit, and no longer" {
  routes = find(Terrain(drawn(["o===="])), pile, 3)
  expect routes.ways[3]?.steps == 3
  expect routes.ways[4] is none
}

fn past_curb(lines: [Text], curb_steps: Size) -> Routes {
  find(Terrain(drawn(lines), curb_steps: curb_steps), pile, 10)
}

test "a push crosses as much lawn as it may, and no more" {
  (lawn, allowed) = (each(0..5), each(0..4))
  way = past_curb(["o{".".repeat(lawn)}="], allowed).ways[lawn + 1]
  expect way?.steps == if lawn <= allowed { some(lawn + 1) } else { none }
}

test "pavement counts among the last cells, so lawn can't be crossed any earlier" {
  expect past_curb(["o==.="], 2).ways[4] is none
  expect past_curb(["o==.="], 3).ways[4]?.steps == 4
}

test "past the curb, snow crosses a keep-clear cell" {
  expect past_curb(["o.{each("X", "x")}.="], 3).ways[4]?.steps == 4
  expect past_curb(["o.o.=", "..H"], 3).ways[4]?.steps == 4
}

test "past the curb, snow never crosses a building, a hydrant or another pile" {
  between = each("#", "%", "H", "h", "!", "$", "o")
  expect past_curb(["o.{between}.="], 3).ways[4] is none
}

test "of two ways that are as short, snow takes the one with fewer unpaved cells" {
  expect past_curb(["o.", "=="], 3).path_from(cell_at(1, 1))[1] == cell_at(0, 1)
  expect past_curb(["o=", ".="], 3).path_from(cell_at(1, 1))[1] == cell_at(1, 0)

  // The better way is the first to leave the pavement.
  expect past_curb(["o..", "=#=", "=.="], 3).path_from(cell_at(2, 2))[1] == cell_at(1, 2)
}

test "a shorter way across lawn beats a longer one on pavement" {
  expect past_curb(["o.=", "==="], 1).path_from(2) == [2, 1, 0]
}

// Where each cell points, by a plain search outward from the pile along the pavement.
fn arrows_on_pavement(map: Neighborhood, cells: [Cell]) -> List<Cell?> {
  var arrows: List<Cell?> = List.filled(cell_count, none), waiting: List<Cell> = cells
  for cell in cells { arrows[cell] = cell }
  while not waiting.is_empty() {
    next = waiting.remove(0)
    for cell in grid.neighbors(next) {
      if map.is_plowed(cell) and arrows[cell] is none {
        arrows[cell] = next
        waiting.push(cell)
      }
    }
  }

  arrows
}

test "at 0 ft past the curb, every arrow is that of a search that knows only pavement" (seed: u32) {
  set_time_limit(120s)
  map = scrambled_plan(seed).map
  land = Terrain(map)
  for cells in piles.find(map) {
    expect find(land, cells, cell_count).ways.map(way => way?.next)
      == arrows_on_pavement(map, cells)
  }
}
