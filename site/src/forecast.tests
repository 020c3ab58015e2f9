import random
import ./example
import ./grid
import ./helpers { small_plan }
import ./plan { max_events }
import ./slow_model
import ./weather { Weather }

test "within one storm, the pile that fills sooner overflows first" {
  forecast = Forecast(small_plan(["o==.o===="], [:storm(2), :storm(20)]))
  expect forecast.overflow_of(0) == Overflow { stage: 2, inch: 9 }
  expect forecast.first_overflow() == (Overflow { stage: 2, inch: 4 }, [1])
}

test "late in one storm is sooner than early in the next" {
  forecast = Forecast(small_plan(["o==.o===="], [:storm(10), :storm(1)]))
  expect forecast.first_overflow() == (Overflow { stage: 1, inch: 6 }, [1])
}

test "piles can tie for first" {
  forecast = Forecast(small_plan(["o==.o=.o=="], [:storm(11)]))
  expect forecast.first_overflow() == (Overflow { stage: 1, inch: 11 }, [0, 2])
}

test "with no piles nothing overflows, and everything is hauled" {
  forecast = Forecast(small_plan(["==="], [:storm(7), :thaw(100), :storm(3)]))
  expect forecast.first_overflow() is none
  expect (forecast.totals().hauled, forecast.truckloads(), forecast.dollars()) == (30, 4, 400)
}

fn expect_same_as_slow_model(plan: Plan) {
  forecast = Forecast(plan)
  expected = slow_model.outcome(plan)
  totals = forecast.totals()
  expect totals.piles.map(pile => pile.load) == expected.loads
  expect (totals.melted, totals.hauled) == (expected.melted, expected.hauled)
  expect forecast.truckloads() == expected.truckloads
  for pile, overflow in expected.overflows { expect forecast.overflow_of(pile) == overflow }
}

test "the example agrees with the slow model" { expect_same_as_slow_model(example.alder_court()) }

type Steps = Int where 1 <= it <= 12

// Pavement is the likeliest, so that it joins up into streets.
const likely_squares = "==========oooo##.x+"

test "a scrambled neighborhood agrees with the slow model" (
  seed: u32,
  winter: [Weather],
  steps: Steps,
) {
  var dice = random.new(seed)
  var lines: List<Text> = List.filled(6, "")
  for edit line in lines {
    for _ in 0..8 { line.push(likely_squares[dice.below(likely_squares.size)]) }
  }

  var plan = small_plan(lines, winter[..min(winter.size, max_events)])
  plan.map.squares[grid.cell_at(dice.below(8), dice.below(6))].mark = :hydrant
  plan.equipment.push_feet = steps * 10
  expect_same_as_slow_model(plan)
}
