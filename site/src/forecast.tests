import ./helpers { small_plan }

test "within one storm, the pile that fills sooner overflows first" {
  forecast = Forecast(small_plan(["o==.o===="], [:storm(2), :storm(20)]))
  expect forecast.overflow_of(0) == Overflow { stage: 2, inch: 9 }
  expect forecast.first_overflow() == (Overflow { stage: 2, inch: 4 }, [1])
}

test "late in one storm is sooner than early in the next" {
  forecast = Forecast(small_plan(["o==.o===="], [:storm(10), :storm(1)]))
  expect forecast.first_overflow() == (Overflow { stage: 1, inch: 6 }, [1])
}

test "piles can tie for first" {
  forecast = Forecast(small_plan(["o==.o=.o=="], [:storm(11)]))
  expect forecast.first_overflow() == (Overflow { stage: 1, inch: 11 }, [0, 2])
}

test "with no piles nothing overflows, and everything is hauled" {
  forecast = Forecast(small_plan(["==="], [:storm(7), :thaw(100), :storm(3)]))
  expect forecast.first_overflow() is none
  expect (forecast.totals().hauled, forecast.truckloads(), forecast.dollars()) == (30, 4, 400)
}

test "a full pile doesn't overflow for snow that's assigned elsewhere" {
  forecast = Forecast(small_plan(["o===ooo"], [:storm(20)], to: [each("..B", "..t")]))
  expect not forecast.totals().piles[0].has_room() and forecast.first_overflow() is none
}
