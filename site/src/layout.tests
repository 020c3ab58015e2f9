import ./helpers { drawn, sent }

test "each cell goes to its nearest pile, and a tie goes to the earlier letter" {
  layout = Layout(drawn(["o=====o"]), 10)
  expect layout.sources.map(source => Int(source.cell)) == [1, 5, 2, 4, 3]
  expect (layout.cells_served_by(:pile(0)), layout.cells_served_by(:pile(1))) == (3, 2)
}

test "nearness is measured along the pavement, and not across a building" {
  layout = Layout(drawn(["o#===o", "==="]), 10)
  source = layout.sources.first_where(source => source.cell == 2) else panic("it's paved")
  expect source.choices == [Choice { pile: 1, steps: 3 }, Choice { pile: 0, steps: 4 }]
}

test "pavement can be out of reach, and so can a pile" {
  layout = Layout(drawn(["o=====.o"]), 3)
  expect layout.cells_served_by(:trucks) == 2
  expect layout.can_reach(0) and not layout.can_reach(1)
}

test "assignments change what a cell tries, but not when it's plowed" {
  layout = Layout(drawn(["o=====o"]), 4, assigned: sent([".BBtA"]))
  expect layout.sources.map(source => Int(source.cell)) == [1, 5, 2, 4, 3]
  expect layout.sources.map(source => source.choices.map(choice => Int(choice.pile)))
    == [[0], [1], [1, 0], [0, 1], []]
}
