import ./helpers { small_plan }
import ./weather { Weather }

fn headline(line: Text, winter: [Weather]) -> Text {
  verdict(Forecast(small_plan([line], winter))).headline
}

expect headline("o", [:storm(1)]) == "Nothing to plow yet"
expect headline("o.=", [:storm(1)]) == "The snow has nowhere to go"
expect headline("o=", [:thaw(1)]) == "No storms yet"
expect headline("o=", [:storm(20)]) == "No pile overflows"
expect headline("o=", [:storm(21)]) == "Pile A overflows first"
expect headline("o=.o=.o=", [:storm(21)]) == "Piles A, B and C overflow first"

expect few_letters([0, 1, 2, 3, 4, 5]) == "A, B, C, D and 2 more"

test "each pile's fate is told" {
  forecast = Forecast(small_plan(["o==.o=.o"], [:storm(12)]))
  expect pile_fate(forecast, 0) == "Overflows at inch 11 of “Storm 1”"
  expect pile_fate(forecast, 1) == "Lasts the winter"
  expect pile_fate(forecast, 2) == "Touches no pavement"
}

test "stranded pavement and blocked lawn get a warning" {
  expect warnings(Forecast(small_plan(["o=X"], []))) == []
  expect warnings(Forecast(small_plan(["hoo=#==="], []))) == [
    "300 sq ft of pavement has no pile within a 150 ft push, so its snow is always hauled.",
    "200 sq ft of pile lawn stays empty for a hydrant or a corner.",
  ]
}

test "it isn't good news if stranded pavement still needs trucks" {
  expect verdict(Forecast(small_plan(["o="], [:storm(1)]))).is_good
  expect not verdict(Forecast(small_plan(["o=#="], [:storm(1)]))).is_good
}

test "stranded pavement is warned of twice if it's assigned to a pile, and not if to the trucks" {
  expect warnings(Forecast(small_plan(["o=#===="], [], to: [".A.Att"]))) == [
    "200 sq ft of pavement has no pile within a 150 ft push, so its snow is always hauled.",
    "100 sq ft of pavement is assigned to a pile out of reach.",
  ]
}

test "nobody is told to paint pile lawn for snow that's all assigned to the trucks" {
  plan = small_plan([each("o==", ".==")], [:storm(1)], to: [".tt"])
  expect verdict(Forecast(plan)).detail == "All the pavement is assigned to the trucks."
}

test "advice on where to paint keeps within both the push past the curb and the longest push" {
  (curb_feet, push_feet, near, rule) = each(
    (0, 150, "beside", "It has to touch the pavement."),
    (20, 150, "within 20 ft of", "It can be up to 20 ft past the curb."),
    (30, 20, "within 10 ft of", "It can be up to 10 ft past the curb."),
    (30, 10, "beside", "It has to touch the pavement."),
  )
  var plan = small_plan(["="], [])
  plan.equipment = Equipment { curb_feet, push_feet }
  expect verdict(Forecast(plan)).detail == "Choose Pile lawn, and paint some {near} the pavement."
  expect hint(:pile_lawn, plan.equipment) == "Drag over lawn that can take snow. {rule}"
}

test "past the curb, a pile needn't touch the pavement to be in reach" {
  var plan = small_plan(["o.=..o"], [:storm(1)])
  plan.equipment.curb_feet = 10
  expect pile_fate(Forecast(plan), 0) == "Lasts the winter"
  expect pile_fate(Forecast(plan), 1) == "No pavement in reach"
}
