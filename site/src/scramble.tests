// Makes plans at random, of any size, anywhere on the map and with any equipment.
import random { Rng }
import ./destinations { Destination }
import ./equipment { Equipment }
import ./forecast { Forecast }
import ./grid { cell_at }
import ./layout { Layout }
import ./neighborhood { Ground, Neighborhood }
import ./plan { Plan, max_events }

// Pavement is the likeliest, so that it joins up into streets.
const grounds: List<Ground> = [
  :pavement, :pavement, :pavement, :pavement, :pavement, :pile_lawn, :building, :lawn,
]

pub fn scrambled_plan(seed: u32) -> Plan {
  var dice = random.new(seed)
  equipment = Equipment {
    pile_feet: mostly_small(edit dice, 12),
    push_feet: 10 + 10 * dice.below(30),
    truck_yards: 1 + dice.below(40),
    load_dollars: dice.below(1001),
  }

  var plan = Plan { name: "", map: scrambled_map(edit dice), winter: [], equipment }
  for _ in 0..mostly_small(edit dice, max_events) {
    is_thaw = dice.below(3) == 0
    plan.add_event(if is_thaw { :thaw(1 + dice.below(100)) } else { :storm(1 + dice.below(60)) })
  }

  plan.equipment.curb_feet = 10 * dice.below(4)
  plan
}

// Some of the cells go to the trucks, some to any pile at all, and some to one that's in reach.
pub fn assigned_plan(seed: u32) -> Plan {
  var dice = random.new(seed), plan = scrambled_plan(seed)
  layout = Layout(plan.map, plan.equipment.max_steps(), curb_steps: plan.equipment.curb_steps())
  assigned_in_ten = 1 + dice.below(10)
  for source in layout.sources {
    if dice.below(10) >= assigned_in_ten { continue }
    kind = dice.below(4)
    plan.assignments.by_cell[source.cell] = if kind == 0 or layout.piles.is_empty() {
      Destination.trucks
    } else if kind == 1 or source.choices.is_empty() {
      Destination.pile(dice.below(layout.piles.size))
    } else {
      Destination.pile(source.choices[dice.below(source.choices.size)].pile)
    }
  }

  plan
}

// A number from 1 to the limit.
fn mostly_small(edit dice: Rng, limit: Int) -> Int {
  1 + min(dice.below(limit), dice.below(2 * limit))
}

// Part of a side of the map, which often reaches one end or both.
fn span(edit dice: Rng, length: Int) -> (Int, Int) {
  a = (dice.below(length * 3 / 2) - length / 4).clamp(0, length - 1)
  b = (dice.below(length * 3 / 2) - length / 4).clamp(0, length - 1)
  (min(a, b), max(a, b))
}

fn scrambled_map(edit dice: Rng) -> Neighborhood {
  (left, right) = span(edit dice, grid.columns)
  (top, bottom) = span(edit dice, grid.rows)

  // Cells that copy a neighbor make large piles and long streets.
  copies_in_ten = dice.below(9)
  var map = Neighborhood()
  for row in top..=bottom {
    for column in left..=right {
      ground = if row > top and column > left and dice.below(10) < copies_in_ten {
        up = dice.below(2)
        map.squares[cell_at(column - 1 + up, row - up)].ground
      } else {
        grounds[dice.below(grounds.size)]
      }

      edit square = map.squares[cell_at(column, row)]
      square.ground = ground
      if dice.below(25) == 0 {
        marks = dice.below(4)
        square.has_hydrant = marks % 2 == 1
        square.is_corner = marks >= 2
      }
    }
  }

  map
}

// Whether some cell's first choice is reached over just this many unpaved cells.
fn crosses(layout: Layout, unpaved: Int) -> Bool {
  layout.sources.any(source => {
    source.first_destination() is :pile(pile)
      and layout.piles[pile].routes.ways[source.cell]?.unpaved == unpaved
  })
}

// A comparison on dull plans would pass, and show nothing.
test "scrambled plans reach the cases that matter" {
  forecasts = List.filled_by(30, seed => Forecast(scrambled_plan(u32(seed))))
  for corner in [cell_at(0, 0), cell_at(47, 0), cell_at(0, 25), cell_at(47, 25)] {
    expect forecasts.any(it => it.plan.map.squares[corner].ground != :lawn)
  }

  expect forecasts.any(it => it.layout.piles.size > 26)
  expect forecasts.any(it => it.layout.piles.any(pile => pile.cells.size >= 10))
  expect forecasts.count(it => it.layout.cells_served_by(:trucks) > 0) >= 10

  overflowing = forecasts.filter(it => it.first_overflow() is not none and it.totals().melted > 0)
  expect overflowing.size >= 15
  expect overflowing.any(it => it.plan.equipment.pile_feet >= 10)
  expect overflowing.any(it => it.plan.equipment.truck_yards >= 30)
  expect overflowing.any(it => it.plan.equipment.push_feet >= 250)
  for unpaved in 0..=3 {
    expect overflowing.any(it => it.layout.curb_steps == unpaved and crosses(it.layout, unpaved))
  }

  expect overflowing.count(it => {
    it.stages.any(stage => stage.traffic.deliveries.any(made => made.size >= 3))
  }) >= 10
}

test "scrambled assignments reach the cases that matter" {
  forecasts = List.filled_by(30, seed => Forecast(assigned_plan(u32(seed))))
  overflowing = forecasts.filter(it => it.first_overflow() is not none).map(it => it.layout)
  expect overflowing.count(layout => {
    layout.sources.any(it => layout.is_for_trucks(it.cell) and it.nearest_steps is not none)
      and layout.sources.any(it => layout.is_assigned_out_of_reach(it))
      and layout.sources.any(
        it => it.choices.size >= 3 and it.choices[0].steps > it.choices[2].steps
      )
  }) >= 10
}
