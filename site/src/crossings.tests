import ./forecast { Forecast }
import ./scramble { assigned_plan, scrambled_plan }

test "following a pile's color leads to it within the contract's limits, whatever is assigned" (
  seed: u32,
) {
  set_time_limit(120s)
  plan = assigned_plan(seed)
  forecast = Forecast(plan)
  zones = Zones(forecast, 0)
  piled = Set.of(forecast.layout.piles.flat_map(pile => pile.cells))
  for index, crossing in find(forecast.layout, zones) {
    (pile, zone) = (forecast.layout.piles[index], zones.by_pile[index])
    line = Map.of(crossing.steps, step => (step.from, step.to))
    expect line.size == crossing.steps.size
    for start in zone + line.keys() {
      var cell = start, feet = 0, feet_past_curb = 0
      while not pile.cells.has(cell) {
        square = plan.map.squares[cell]
        expect square.ground != :building and not square.has_hydrant and not piled.has(cell)
        if feet_past_curb > 0 or square.ground != :pavement { feet_past_curb += 10 }
        next = (if zone.has(cell) { pile.routes.ways[cell]?.next } else { line.get(cell) })
          else panic("the color ends before the pile")

        // A driver meets the line before leaving the zone.
        expect line.get(cell) == next or zone.has(next) or pile.cells.has(next)
        cell = next
        feet += 10
        expect feet <= plan.equipment.push_feet and feet_past_curb <= plan.equipment.curb_feet
      }
    }
  }
}

test "no two lines have the same lane on a cell" (seed: u32) {
  set_time_limit(120s)
  forecast = Forecast(assigned_plan(seed))
  var owners = Map<(Cell, Int), Int>()
  for pile, crossing in find(forecast.layout, Zones(forecast, 0)) {
    for step in crossing.steps {
      for cell in [step.from, step.to] {
        expect owners.get_or_insert((cell, crossing.lane), pile) == pile
      }
    }
  }
}

test "a plan with no assignments and no push past the curb has no lines" (seed: u32) {
  set_time_limit(120s)
  var plan = scrambled_plan(seed)
  plan.equipment.curb_feet = 0
  forecast = Forecast(plan)
  expect find(forecast.layout, Zones(forecast, 0)).all(crossing => crossing.steps.is_empty())
}
