test "neighbors don't wrap around the edges" {
  expect neighbors(cell_at(0, 0)) == [cell_at(1, 0), cell_at(0, 1)]
  expect neighbors(cell_at(47, 25)) == [cell_at(47, 24), cell_at(46, 25)]
  expect not share_side(cell_at(47, 0), cell_at(0, 1))
  expect not touch(cell_at(47, 0), cell_at(0, 1))
}

test "cells that meet at a corner touch, but share no side" {
  expect touch(cell_at(3, 3), cell_at(4, 4))
  expect not share_side(cell_at(3, 3), cell_at(4, 4))
  expect not touch(cell_at(3, 3), cell_at(5, 3))
}
