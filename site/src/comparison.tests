// Compares whole forecasts with the slow model's, at every stage and for every cell.
import random
import ./destinations { Destination }
import ./example
import ./forecast { Forecast, Overflow }
import ./grid { Cell }
import ./helpers { small_plan }
import ./inspection { inspect }
import ./layout { Layout }
import ./orders
import ./piles { letter }
import ./plan { Plan, max_events }
import ./scramble { assigned_plan, scrambled_plan }
import ./season { Stage }
import ./slow_model { Outcome, Snapshot }
import ./weather { Weather }
import ./zones { Zones }

fn expect_same_as_slow_model(plan: Plan) {
  forecast = Forecast(plan)
  expected = slow_model.outcome(plan)
  expect_same_layout(forecast.layout, expected)
  expect_same_orders(forecast, expected)
  expect forecast.stages.size == expected.snapshots.size
  for number, snapshot in expected.snapshots {
    stage = forecast.stages[number]
    expect stage.after.piles.map(pile => pile.capacity) == expected.capacities
    expect_same_accounts(stage, expected.snapshots[max(number - 1, 0)], snapshot)
    expect_same_deliveries(forecast.layout, stage, expected, snapshot)
    expect_same_colors(Zones(forecast, number), expected, snapshot)

    // On a large map, each stage looks at a different few of the cells.
    stride = 1 + expected.pavement.size / 50
    for index in number % stride..expected.pavement.size by stride {
      expect_same_look(forecast, number, expected, index)
    }
  }

  expect_same_verdict(forecast, expected)
}

fn expect_same_layout(layout: Layout, expected: Outcome) {
  expect layout.piles.map(pile => in_order(pile.cells)) == expected.piles
  expect layout.sources.size == expected.pavement.size
  wanted = Map.of(expected.pavement, spot => (spot.cell, spot.wanted))
  for source in layout.sources {
    expect wanted.get(source.cell) == source.choices.map(it => (it.steps, Int(it.pile)))
  }
}

// The contractor is told each pile's size, and every place that its pavement turns to next.
fn expect_same_orders(forecast: Forecast, expected: Outcome) {
  given = orders.for_piles(forecast)
  expect given.size == expected.piles.size
  for pile, order in given {
    served = expected.pavement.filter(spot => spot.wanted.first()?.1 == pile)
    next = served.map(spot => spot.wanted.get(1).map(it => letter(it.1)) else "haul")
    words = order.when_full.replace(",", "").replace("Haul", "haul")
    named = words.words().list().filter(word => word == "haul" or word[word.size - 1] is 'A'..='Z')
    expect named.sorted().join(" ") == Set.of(next).keys().sorted().join(" ")
    expect order.pavement == "{(served.size * 100).with_commas()} sq ft"
    expect order.holds == "{(expected.capacities[pile] / 10).with_commas()} yd³"
  }
}

fn expect_same_accounts(stage: Stage, before: Snapshot, after: Snapshot) {
  expect stage.after.piles.map(pile => pile.load) == after.loads
  expect stage.cleared() == after.cleared - before.cleared
  expect stage.melted() == after.melted - before.melted
  expect stage.hauled() == after.hauled - before.hauled
  expect stage.truckloads == after.truckloads
  expect stage.traffic.overflow_inches == after.overflow_inches
}

fn expect_same_deliveries(layout: Layout, stage: Stage, expected: Outcome, snapshot: Snapshot) {
  var made: List<List<(Int?, Int)>> = List.filled(grid.cell_count, [])
  for index, deliveries in stage.traffic.deliveries {
    made[layout.sources[index].cell] = deliveries.map(it => (as_in_slow_model(it.to), it.units))
  }

  for index, spot in expected.pavement { expect made[spot.cell] == runs(snapshot.inches[index]) }
}

// The slow model has shapes of its own, in which none stands for the trucks.
fn as_in_slow_model(destination: Destination) -> Int? {
  :pile(pile) = destination else return none
  pile
}

// Each run of inches that went to one place, and its length.
fn runs(inches: [Int?]) -> List<(Int?, Int)> {
  first = inches.first() else return []
  length = inches.find_where(pile => pile != first) else inches.size
  var found = runs(inches[length..])
  found.insert(0, (first, length))
  found
}

fn expect_same_colors(zones: Zones, expected: Outcome, snapshot: Snapshot) {
  var by_pile: List<List<Int>> = List.filled(expected.piles.size, []), hauled = List<Int>()
  for index, spot in expected.pavement {
    edit zone = if snapshot.colors[index] is some(pile) { by_pile[pile] } else { hauled }
    zone.push(spot.cell)
  }

  expect zones.by_pile.map(cells => in_order(cells)) == by_pile.map(cells => cells.sorted())
  expect in_order(zones.hauled) == hauled.sorted()
}

fn expect_same_look(forecast: Forecast, stage: Int, expected: Outcome, index: Int) {
  spot = expected.pavement[index]
  snapshot = expected.snapshots[stage]
  steps = Map.of(spot.wanted, ((distance, pile)) => (pile, distance))
  made = runs(snapshot.inches[index])
  look = inspect(forecast, stage, spot.cell)
  assigned = forecast.plan.assignments.by_cell[spot.cell]
  expect look.sentence
    == sentence(made, snapshot.colors[index], steps, assigned) + note(assigned, steps)

  var places = made.map(((place, _)) => place)
  if made.is_empty() { places.push(snapshot.colors[index]) }
  ends = places.filter_map(place => place)
  expect look.paths.map(path => path.size - 1) == ends.map(pile => steps[pile])
  for at, path in look.paths { expect expected.piles[ends[at]].has(path[path.size - 1]) }
}

fn note(assigned: Destination?, steps: Map<Int, Int>) -> Text {
  match assigned else return "" {
    :trucks => " Assigned to the trucks."
    :pile(pile) if steps.has(pile) => " Assigned to pile {letter(pile)}."
    :pile(pile) => " Assigned to pile {letter(pile)}, which is out of reach."
  }
}

fn sentence(made: [(Int?, Int)], next: Int?, steps: Map<Int, Int>, assigned: Destination?) -> Text {
  if made.is_empty() {
    if assigned == :trucks { return "The next snow here is hauled." }
    pile = next else return "No pile in reach has room, so the next snow here is hauled."
    return "The next snow here goes {to_pile(pile, steps)}."
  }

  parts = made.map(((place, inches)) => {
    "{inches} in {place.map(pile => to_pile(pile, steps)) else "hauled away"}"
  })

  "From here: {parts.join(", then ")}."
}

fn to_pile(pile: Int, steps: Map<Int, Int>) -> Text { "to pile {letter(pile)} ({steps[pile]}0 ft)" }

fn expect_same_verdict(forecast: Forecast, expected: Outcome) {
  (totals, last) = (forecast.totals(), expected.snapshots[expected.snapshots.size - 1])
  expect totals.piles.map(pile => pile.load) == last.loads
  expect (totals.cleared, totals.melted, totals.hauled) == (last.cleared, last.melted, last.hauled)
  truckloads = expected.snapshots.sum(snapshot => snapshot.truckloads)
  expect forecast.truckloads() == truckloads
  expect forecast.dollars() == truckloads * forecast.plan.equipment.load_dollars
  for pile in 0..expected.piles.size {
    var first: Overflow? = none
    for stage, snapshot in reverse expected.snapshots {
      if snapshot.overflow_inches[pile] is some(inch) { first = Overflow { stage, inch } }
    }

    expect forecast.overflow_of(pile) == first
  }
}

fn in_order(cells: [Cell]) -> List<Int> { cells.map(cell => Int(cell)).sorted() }

test "the example agrees with the slow model" {
  var plan = example.alder_court()
  plan.equipment.curb_feet = each(0, 10, 20, 30)
  expect_same_as_slow_model(plan)
}

type Steps = Int where 1 <= it <= 12

// Pavement is the likeliest, so that it joins up into streets.
const likely_squares = "==========oooo##.x+"

test "a scrambled neighborhood agrees with the slow model" (
  seed: u32,
  winter: [Weather],
  steps: Steps,
) {
  var dice = random.new(seed)
  var lines: List<Text> = List.filled(6, "")
  for edit line in lines {
    for _ in 0..8 { line.push(likely_squares[dice.below(likely_squares.size)]) }
  }

  var plan = small_plan(lines, winter[..min(winter.size, max_events)])
  plan.map.squares[grid.cell_at(dice.below(8), dice.below(6))].has_hydrant = true
  plan.equipment.push_feet = steps * 10
  plan.equipment.curb_feet = 10 * dice.below(4)
  expect_same_as_slow_model(plan)
}

test "a scrambled plan of any size, with any equipment, agrees with the slow model" (seed: u32) {
  set_time_limit(120s)
  expect_same_as_slow_model(scrambled_plan(seed))
}

test "a scrambled plan with scrambled assignments agrees with the slow model" (seed: u32) {
  set_time_limit(120s)
  expect_same_as_slow_model(assigned_plan(seed))
}

test "the longest winter agrees with the slow model, at both ends of the equipment" {
  street = "o" + "=".repeat(46) + "o"
  winter =
    List.filled_by(max_events, n => if n % 7 == 6 { Weather.thaw(2 * n + 4) } else { :storm(60) })
  var plan = small_plan([street, street], winter)
  plan.equipment.pile_feet = each(1, 12)
  plan.equipment.push_feet = each(10, 300)
  plan.equipment.truck_yards = each(1, 40)
  expect_same_as_slow_model(plan)
}

test "a whole map with 312 piles agrees with the slow model" {
  set_time_limit(120s)
  lines = List.filled_by(grid.rows, row => (if row % 2 == 0 { "o=" } else { "==" }).repeat(24))
  var plan = small_plan(lines, [:storm(6), :thaw(1), :storm(1), :thaw(100), :storm(60)])
  plan.equipment.push_feet = 300
  plan.equipment.curb_feet = each(0, 30)
  expect_same_as_slow_model(plan)
}
