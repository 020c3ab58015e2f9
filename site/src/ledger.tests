const second_then_first = [Choice { pile: 1, steps: 1 }, Choice { pile: 0, steps: 2 }]

test "snow fills the nearest pile, then the next, and is then hauled" {
  var ledger = Ledger([1, 2])
  expect ledger.clear_unit(second_then_first) == :pile(1)
  expect ledger.clear_unit(second_then_first) == :pile(1)
  expect ledger.clear_unit(second_then_first) == :pile(0)
  expect ledger.clear_unit(second_then_first) == :trucks
  expect (ledger.cleared, ledger.piled(), ledger.hauled) == (4, 3, 1)
}

test "a thaw melts whole units, and a full one leaves nothing" {
  var ledger = Ledger([5, 3])
  for _ in 0..8 { _ = ledger.clear_unit(second_then_first) }
  ledger.thaw(50)
  expect ledger.piles.map(pile => pile.load) == [3, 2]
  expect ledger.melted == 3
  ledger.thaw(100)
  expect (ledger.piled(), ledger.melted) == (0, 8)
}

expect Stock { capacity: 1000, load: 999 }.percent_full() == 99
