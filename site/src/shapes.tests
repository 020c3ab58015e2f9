import ./grid { cell_at }

expect area([cell_at(1, 0), cell_at(2, 0), cell_at(1, 1)]) == "M10 0h20v10h-20zM10 10h10v10h-10z"
expect arrow(cell_at(0, 0), cell_at(1, 0)) == "M4 3L6 5L4 7"
expect arrow(cell_at(0, 1), cell_at(0, 0)) == "M7 16L5 14L3 16"

test "blocks cover each cell once, and nothing else" (runs: [(Cell, u8)]) {
  var cells = Set<Cell>()
  for (start, length) in runs {
    for cell in start..min(start + length, grid.cell_count) { cells.add(cell) }
  }

  found = blocks(cells.keys())
  for cell in 0..grid.cell_count {
    (x, y) = (center_x(cell), center_y(cell))
    covers = found.count(it => it.x < x < it.x + it.width and it.y < y < it.y + it.height)
    expect covers == if cells.has(cell) { 1 } else { 0 }
  }
}

test "a pile that's a third full covers the middle third of its lawn" {
  expect lumps([0, 1, 2], 1.0 / 3.0).map(lump => lump.radius > 0.0) == [false, true, false]
}
