test "a neighborhood reads back as it was written" (painted: [(grid.Cell, Square)]) {
  var map = Neighborhood()
  for (cell, square) in painted { map.squares[cell] = square }
  expect read(write(map)) == map
}

test "a sketch that's too large or has a strange character is refused" {
  expect read(["=".repeat(49)]) is none
  expect read(List.filled(27, "=")) is none
  expect read(["=?="]) is none
}
