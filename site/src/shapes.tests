import ./grid { cell_at }

expect area([cell_at(1, 0), cell_at(2, 0), cell_at(1, 1)]) == "M10 0h20v10h-20zM10 10h10v10h-10z"
expect arrow(cell_at(0, 0), cell_at(1, 0)) == "M4 3L6 5L4 7"
expect arrow(cell_at(0, 1), cell_at(0, 0)) == "M7 16L5 14L3 16"

test "blocks cover each cell once, and nothing else" (runs: [(Cell, u8)]) {
  var cells = Set<Cell>()
  for (start, length) in runs {
    for cell in start..min(start + length, grid.cell_count) { cells.add(cell) }
  }

  found = blocks(cells.keys())
  for cell in 0..grid.cell_count {
    (x, y) = (center_x(cell), center_y(cell))
    covers = found.count(it => it.x < x < it.x + it.width and it.y < y < it.y + it.height)
    expect covers == if cells.has(cell) { 1 } else { 0 }
  }
}

test "a pile that's a third full covers the middle third of its lawn" {
  expect lumps([0, 1, 2], 1.0 / 3.0).map(lump => lump.radius > 0.0) == [false, true, false]
}

test "lanes keep off the arrows and off each other, and stay in their cell" {
  count = each(1..=40)
  lanes = List.filled_by(count, number => Lane(number, count))
  for number, lane in lanes {
    expect 2.4 + lane.width / 2.0 < lane.offset.abs() < 5.0
    for other in lanes[..number] {
      expect (lane.offset - other.offset).abs() > 0.99 * lane.width
    }
  }
}

test "a lane's arrowhead points the way of its step" {
  lane = Lane { offset: 3.0, width: 1.0, is_staggered: false }
  expect lane.head(cell_at(0, 0), cell_at(1, 0)) == "M11.40 8.00L8.60 9.40L8.60 6.60z"
  expect lane.head(cell_at(1, 0), cell_at(0, 0)) == "M8.60 8.00L11.40 6.60L11.40 9.40z"
  expect lane.head(cell_at(0, 1), cell_at(0, 0)) == "M8.00 8.60L6.60 11.40L9.40 11.40z"
}
