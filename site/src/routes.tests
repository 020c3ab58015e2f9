import ./grid { cell_at }
import ./helpers { drawn }

const pile: List<Cell> = [0]

test "snow goes around a building" {
  routes = find(drawn(["o#=", "==="]), pile, 10)
  expect routes.ways[cell_at(2, 0)]?.steps == 4
  expect routes.path_from(cell_at(2, 0))
    == [cell_at(2, 0), cell_at(2, 1), cell_at(1, 1), cell_at(0, 1), cell_at(0, 0)]
}

test "snow crosses nothing but open pavement" {
  between = each("#", ".", "o", "x", "H", "h", "!", "$")
  expect find(drawn(["o={between}="]), pile, 10).ways[3] is none
}

test "snow doesn't slip between two corners" {
  expect find(drawn(["o#", "#="]), pile, 10).ways[cell_at(1, 1)] is none
}

test "a route can be as long as the limit, and no longer" {
  routes = find(drawn(["o===="]), pile, 3)
  expect routes.ways[3]?.steps == 3
  expect routes.ways[4] is none
}
