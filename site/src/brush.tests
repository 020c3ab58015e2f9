import ./helpers { drawn }

fn painted(lines: [Text], tool: Tool, shape: Shape, points: [(Int, Int)]) -> Neighborhood {
  var stroke = Stroke(tool, shape, cell_at(points[0].0, points[0].1))
  for (column, row) in points { stroke.move_to(cell_at(column, row)) }
  var map = drawn(lines)
  stroke.paint(edit map)
  map
}

test "a box goes from where it began to where it ended, in any direction" {
  expect painted([], :building, :box, [(2, 1), (9, 9), (1, 0)]) == drawn([".##", ".##"])
}

test "a dragged hydrant lands in one place" {
  expect painted([], :hydrant, each(Shape.box, Shape.freehand), [(0, 0), (2, 0)]) == drawn(["..H"])
}

test "pile lawn goes under the marks" {
  expect painted([".HX"], :pile_lawn, :box, [(0, 0), (2, 0)]) == drawn(["ohx"])
}

test "the eraser takes off one layer, however often a stroke passes" {
  expect painted(["=h+"], :eraser, :freehand, [(0, 0), (2, 0), (0, 0)]) == drawn([".o="])
}

test "a quick freehand line has no gaps" (from: Cell, to: Cell) {
  line = line_between(from, to)
  expect line.first() == from and line.last() == to
  for i in 1..line.size { expect grid.share_side(line[i - 1], line[i]) }
}
