// Where a pile's snow crosses pavement of another color, whose arrows would lead a driver astray.
import ./grid { Cell }
import ./layout { Layout }
import ./routes { Routes }
import ./zones { Zones }

pub data Step { from: Cell, to: Cell }

// The steps of one pile's ways that are drawn as a line, and the lane that the line keeps to.
pub data Crossing { steps: List<Step>, lane: Int }

// Each step from the zone to its pile has an arrow of the zone's own, or is on the line.
spec fn can_be_followed(zone: [Cell], routes: Routes, line: [Step]) -> Bool {
  every start in zone {
    path = routes.path_from(start)
    every i in 1..path.size {
      zone.has(path[i - 1]) or line.has(Step { from: path[i - 1], to: path[i] })
    }
  }
}

// There's one for each pile. Lines that share a cell get different lanes, so none hides another.
pub fn find(layout: Layout, zones: Zones) -> List<Crossing> {
  claim result.size == layout.piles.size
  claim every pile, crossing in result {
    can_be_followed(zones.by_pile[pile], layout.piles[pile].routes, crossing.steps)
  }

  var found = List<Crossing>(), taken = Set<(Cell, Int)>()
  for index, pile in layout.piles {
    steps = steps_outside(zones.by_pile[index], pile.routes)
    found.push(Crossing { steps, lane: take_lane(edit taken, steps) })
  }

  found
}

// A line begins on the last cell of its own color, and ends on the next one, or on the pile.
fn steps_outside(zone: [Cell], routes: Routes) -> List<Step> {
  claim can_be_followed(zone, routes, result)
  claim every step in result { routes.ways[step.from]?.next == step.to }

  own = Set.of(zone)
  var steps = Set<Step>()
  for start in zone {
    path = routes.path_from(start)
    for i in 1..path.size {
      is_inside = own.has(path[i - 1]) and (own.has(path[i]) or i == path.size - 1)
      if not is_inside { steps.add(Step { from: path[i - 1], to: path[i] }) }
    }
  }

  steps.keys()
}

fn take_lane(edit taken: Set<(Cell, Int)>, steps: [Step]) -> Int {
  cells = steps.map(step => step.from) + steps.map(step => step.to)
  var lane = 0
  while cells.any(cell => taken.has((cell, lane))) { lane += 1 }
  for cell in cells { taken.add((cell, lane)) }
  lane
}
