import ./helpers { small_plan }

test "each kind of cell is described" {
  forecast = Forecast(small_plan(["o=#=.oHX"], [:storm(3)]))
  expect List.filled_by(8, cell => inspect(forecast, 1, cell).sentence) == [
    "Pile A has room for 17 more of its 20 units.",
    "From here: 3 in to pile A (10 ft).",
    "A building. Snow has to go around it.",
    "From here: 3 in hauled away.",
    "Plain lawn, which takes no snow.",
    "This cell is beside a hydrant, so it stays clear.",
    "A hydrant, which stays clear.",
    "A corner, which stays clear so that drivers can see.",
  ]
}

test "between storms, pavement says where its next snow goes" {
  forecast = Forecast(small_plan(["o==#="], []))
  expect inspect(forecast, 0, 2).sentence == "The next snow here goes to pile A (20 ft)."
  expect inspect(forecast, 0, 2).paths == [[2, 1, 0]]
  expect inspect(forecast, 0, 4).paths == []
}
