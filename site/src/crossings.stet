// Where a pile's snow crosses pavement of another color, whose arrows would lead a driver astray,
// or lawn, which has none.
import ./grid { Cell }
import ./layout { Layout }
import ./routes { Routes }
import ./zones { Zones }

pub data Step { from: Cell, to: Cell }

// The steps of one pile's ways that are drawn as a line, and the lane that the line keeps to.
pub data Crossing { steps: List<Step>, lane: Int }

// Each step from this cell to the pile has an arrow of the zone's own, or is on the line.
spec fn can_be_followed(start: Cell, zone: [Cell], routes: Routes, line: [Step]) -> Bool {
  if routes.ways[start] is none { return false }
  path = routes.path_from(start)
  every i in 1..path.size {
    zone.has(path[i - 1]) or line.has(Step { from: path[i - 1], to: path[i] })
  }
}

// The line leaves no gap in any way from the zone, and never points off the pile's routes.
spec fn is_line_for(zone: [Cell], routes: Routes, line: [Step]) -> Bool {
  (every start in zone { can_be_followed(start, zone, routes, line) })
    and every step in line { routes.ways[step.from]?.next == step.to }
}

// There's one for each pile. Lines that share a cell get different lanes, so none hides another.
pub fn find(layout: Layout, zones: Zones) -> List<Crossing> {
  claim result.size == layout.piles.size
  claim every pile, crossing in result {
    pile < zones.by_pile.size
      and is_line_for(zones.by_pile[pile], layout.piles[pile].routes, crossing.steps)
  }

  var found = List<Crossing>(), taken = Set<(Cell, Int)>()
  for index, pile in layout.piles {
    invariant found.size == index and every done, crossing in found {
      done < zones.by_pile.size
        and is_line_for(zones.by_pile[done], layout.piles[done].routes, crossing.steps)
    }

    steps = steps_outside(zones.by_pile[index], pile.routes)
    found.push(Crossing { steps, lane: take_lane(edit taken, steps) })
  }

  found
}

// A line begins on the last cell of its own color, and ends on the next one, or on the pile.
fn steps_outside(zone: [Cell], routes: Routes) -> List<Step> {
  claim is_line_for(zone, routes, result)

  own = Set.of(zone)
  var steps = Set<Step>()
  for done, start in zone {
    invariant every earlier in zone[..done] { can_be_followed(earlier, zone, routes, steps.keys()) }
    invariant every step in steps { routes.ways[step.from]?.next == step.to }

    path = routes.path_from(start)
    for i in 1..path.size {
      invariant every earlier in zone[..done] {
        can_be_followed(earlier, zone, routes, steps.keys())
      }

      invariant every step in steps { routes.ways[step.from]?.next == step.to }
      invariant every j in 1..i {
        zone.has(path[j - 1]) or steps.has(Step { from: path[j - 1], to: path[j] })
      }

      is_inside = own.has(path[i - 1]) and (own.has(path[i]) or i == path.size - 1)
      if not is_inside { steps.add(Step { from: path[i - 1], to: path[i] }) }
    }
  }

  steps.keys()
}

fn take_lane(edit taken: Set<(Cell, Int)>, steps: [Step]) -> Int {
  cells = steps.map(step => step.from) + steps.map(step => step.to)
  var lane = 0
  while cells.any(cell => taken.has((cell, lane))) { lane += 1 }
  for cell in cells { taken.add((cell, lane)) }
  lane
}
