import ./helpers { drawn }
import ./piles
import ./scramble { scrambled_plan }

const full = Stock { capacity: 20, load: 20 }

fn words_for(lines: [Text]) -> Text {
  map = drawn(lines)
  off_pavement("A", full, piles.find(map)[0], map).words
}

expect words_for(["======", "=oooo=", "======"]) == "A full"
expect words_for(["=ooo=", "=ooo="]) == "A"
expect words_for(["..ooo"]) == "A"

test "every label is on its pile and off the pavement" (seed: u32) {
  set_time_limit(120s)
  map = scrambled_plan(seed).map
  paved = map.cells_where(square => square.ground == :pavement)
  for index, pile in piles.find(map) {
    label = off_pavement(piles.letter(index), full, pile, map)
    expect pile.any(cell => overlaps(label, cell)) and not paved.any(cell => overlaps(label, cell))
  }
}

fn overlaps(label: Label, cell: Cell) -> Bool {
  center = shapes.center(cell)
  (center.x - label.at.x).abs() < label.half_width + 5.4 and (center.y - label.at.y).abs() < 9.9
}
