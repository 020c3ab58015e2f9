import ./helpers { drawn }

test "a hydrant keeps the cells around it clear, and a corner only its own" {
  clear = drawn(["ooooo", "ohoox", "ooooo"]).keep_clear()
  expect clear.count(is_clear => is_clear) == 10
  expect clear[grid.cell_at(2, 2)] and clear[grid.cell_at(4, 1)]
  expect not clear[grid.cell_at(3, 1)]
}

test "a hydrant at the edge keeps nothing clear on the far side" {
  expect drawn(["", "H"]).keep_clear().count(is_clear => is_clear) == 6
}
