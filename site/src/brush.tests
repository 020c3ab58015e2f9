import ./helpers { drawn, sent, small_plan }
import ./neighborhood { Neighborhood }

fn painted(lines: [Text], tool: Tool, shape: Shape, points: [(Int, Int)]) -> Neighborhood {
  var stroke = Stroke(:paint(tool), shape, cell_at(points[0].0, points[0].1))
  for (column, row) in points { stroke.move_to(cell_at(column, row)) }
  var plan = small_plan(lines, [])
  stroke.apply(edit plan)
  plan.map
}

test "a box goes from where it began to where it ended, in any direction" {
  expect painted([], :building, :box, [(2, 1), (9, 9), (1, 0)]) == drawn([".##", ".##"])
}

test "a dragged hydrant lands in one place" {
  expect painted([], :hydrant, each(Shape.box, Shape.freehand), [(0, 0), (2, 0)]) == drawn(["..H"])
}

test "pile lawn goes under the marks" {
  expect painted([".HXB"], :pile_lawn, :box, [(0, 0), (3, 0)]) == drawn(["ohxb"])
}

test "the eraser takes off one layer, however often a stroke passes" {
  expect painted(["=h+&"], :eraser, :freehand, [(0, 0), (3, 0), (0, 0)]) == drawn([".o=%"])
}

test "a quick freehand line has no gaps" (from: Cell, to: Cell) {
  line = line_between(from, to)
  expect line.first() == from and line.last() == to
  for i in 1..line.size { expect grid.share_side(line[i - 1], line[i]) }
}

test "an assignment goes to the pile that has the most of its old pile's cells" {
  (tool, from, to, expected, dropped) = each(
    (Tool.pile_lawn, (9, 0), (9, 0), ".CCCtA", 0),
    (Tool.eraser, (3, 1), (3, 1), ".CCCtA", 0),
    (Tool.corner, (3, 1), (4, 1), ".BBBtA", 0),
    (Tool.pile_lawn, (0, 1), (1, 1), ".AAAtA", 0),
    (Tool.eraser, (0, 1), (9, 1), "....tA", 3),
    (Tool.building, (0, 0), (0, 0), ".AAAt.", 1),
    (Tool.hydrant, (1, 0), (1, 0), "..AAt.", 1),
    (Tool.building, (3, 0), (4, 0), ".BB..A", 0),
    (Tool.corner, (1, 0), (5, 0), ".BBBtA", 0),
    (Tool.pavement, (1, 0), (9, 0), ".BBBtA", 0),
    (Tool.eraser, (0, 0), (9, 1), "", 0),
  )
  var plan = small_plan(["o=====", "..oooo"], [], to: [".BBBtA"])
  var stroke = Stroke(:paint(tool), :box, cell_at(from.0, from.1))
  stroke.move_to(cell_at(to.0, to.1))
  expect stroke.apply(edit plan) == dropped
  expect plan.assignments == sent([expected])
}
