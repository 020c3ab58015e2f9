import ./helpers { drawn }
import ./traffic { Delivery }

// Each cell of a pile holds 20 units, and a truck holds 10.
const small = Equipment { pile_feet: 1, truck_yards: 1 }

fn played(lines: [Text], winter: [Weather]) -> List<Stage> {
  play(Layout(drawn(lines), small.max_steps()), winter, small)
}

fn loads(stage: Stage) -> List<Int> { stage.after.piles.map(pile => pile.load) }

test "a pile that's exactly full hasn't overflowed" {
  stage = played(["o====oo"], [:storm(10)])[1]
  expect loads(stage) == [20, 20]
  expect stage.traffic.overflow_inches == [none, none]
}

test "a full pile's snow goes on to the next, and then to the trucks" {
  stage = played(["o====oo"], [:storm(18)])[1]
  expect loads(stage) == [20, 40]
  expect stage.traffic.overflow_inches == [11, 16]
  expect (stage.hauled(), stage.truckloads) == (12, 2)
  expect stage.traffic.deliveries[0] == [
    Delivery { to: :pile(0), units: 10 },
    Delivery { to: :pile(1), units: 5 },
    Delivery { to: :trucks, units: 3 },
  ]
}

test "a thaw makes room for the next storm" {
  stages = played(["o=="], [:storm(10), :thaw(50), :storm(6)])
  expect stages.map(loads) == [[0], [20], [10], [20]]
  expect (stages[2].melted(), stages[3].hauled()) == (10, 2)
}

test "each storm's part load needs a truck of its own" {
  expect played(["="], [:storm(1), :storm(1)]).map(stage => stage.truckloads) == [0, 1, 1]
}
