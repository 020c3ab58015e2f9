import ./scramble { scrambled_plan }

// The claims follow one pile's route, but a driver follows whichever arrow is on each cell.
test "the contractor's arrows lead to the pile of their color, within the longest push" (
  seed: u32,
) {
  set_time_limit(120s)
  plan = scrambled_plan(seed)
  forecast = Forecast(plan)
  for index, zone in Zones(forecast, 0).by_pile {
    pile = forecast.layout.piles[index]
    for start in zone {
      var cell = start, feet = 0, feet_past_curb = 0
      while not pile.cells.has(cell) {
        expect zone.has(cell) == (plan.map.squares[cell].ground == :pavement)
        if feet_past_curb > 0 or not zone.has(cell) { feet_past_curb += 10 }
        cell = pile.routes.ways[cell]?.next else panic("a cell of the zone has no arrow")
        expect not plan.map.squares[cell].has_hydrant
        feet += 10
        expect feet <= plan.equipment.push_feet and feet_past_curb <= plan.equipment.curb_feet
      }
    }
  }
}
