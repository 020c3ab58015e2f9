test "a neighborhood reads back as it was written" (painted: [(grid.Cell, Square)]) {
  var map = Neighborhood()
  for (cell, square) in painted { map.squares[cell] = square }
  expect read(write(map)) == map
}

test "a sketch is read only if it has 26 rows of 48 cells" {
  (rows, last_width) = (each(1, 17, 25, 26, 27), each(0, 47, 48, 49))
  var lines = List.filled(rows, "=".repeat(48))
  lines[rows - 1] = "=".repeat(last_width)
  expect (read(lines) is not none) == (rows == 26 and last_width == 48)
}

test "a sketch that has a strange character is refused" {
  var lines = write(Neighborhood())
  lines[0] = each("=?=", "=é") + ".".repeat(45)
  expect read(lines) is none
}

// Saved plans rely on these, so none may ever change its meaning.
test "each character stands for its own ground and marks" {
  (ground, characters) = each(
    (Ground.lawn, ".HXB"),
    (Ground.pile_lawn, "ohxb"),
    (Ground.pavement, "=!+*"),
    (Ground.building, "#$%&"),
  )
  expect characters.bytes.filter_map(square_for) == [
    Square { ground },
    Square { ground, has_hydrant: true },
    Square { ground, is_corner: true },
    Square { ground, has_hydrant: true, is_corner: true },
  ]
}
