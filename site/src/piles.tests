import ./helpers { drawn }

fn sizes(lines: [Text]) -> List<Int> { find(drawn(lines)).map(pile => Int(pile.size)) }

expect sizes([]) == []
expect sizes(["o.o", "ooo"]) == [5]

test "patches that meet only at a corner are separate piles" {
  expect sizes(["oo.", "..o"]) == [2, 1]
}

test "a hydrant or a corner cuts a patch in two" {
  expect sizes(["ooohoo"]) == [2, 1]
  expect sizes(["oooxoo"]) == [3, 2]
}

expect [0, 25, 26, 27, 701, 702].map(pile => letter(pile)) == ["A", "Z", "AA", "AB", "ZZ", "AAA"]

test "a patch doesn't wrap around the map's edge" {
  expect sizes([".".repeat(47) + "o", "o"]) == [1, 1]
}

test "every pile that a map could have is found by its letter" {
  for pile in 0..grid.cell_count / 2 { expect lettered(letter(pile)) == pile }
  for name in ["", "a", "A ", "1", "É", "AAA"] { expect lettered(name) is none }
}
