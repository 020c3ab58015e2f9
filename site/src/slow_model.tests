// A plain version of the whole forecast, which shares none of its code, for tests to compare with.
import ./forecast { Overflow }
import ./neighborhood { Square }
import ./plan { Plan }

pub data Outcome {
  loads: List<Int>,
  overflows: List<Overflow?>,
  melted: Int = 0,
  hauled: Int = 0,
  truckloads: Int = 0,
}

data Spot { x: Int, y: Int }

const unreachable = 9999

fn spots(plan: Plan, is_wanted: fn(Square) -> Bool) -> List<Spot> {
  var found = List<Spot>()
  for index, square in plan.map.squares {
    if is_wanted(square) { found.push(Spot { x: index % 48, y: index / 48 }) }
  }

  found
}

fn are_beside(a: Spot, b: Spot) -> Bool { (a.x - b.x).abs() + (a.y - b.y).abs() == 1 }

fn patches(plan: Plan) -> List<List<Spot>> {
  var free = spots(plan, square => square.ground == :pile_lawn and square.mark == :unmarked)
  for hydrant in spots(plan, square => square.mark == :hydrant) {
    free.retain(spot => max((spot.x - hydrant.x).abs(), (spot.y - hydrant.y).abs()) > 1)
  }

  var found = List<List<Spot>>()
  while not free.is_empty() {
    var patch: List<Spot> = [free.remove(0)]
    while free.find_where(spot => patch.any(other => are_beside(spot, other))) is some(at) {
      patch.push(free.remove(at))
    }

    found.push(patch)
  }

  found
}

// Shortens the distances until none can be shortened.
fn distances(paved: [Spot], patch: [Spot]) -> List<Int> {
  var steps =
    paved.map(spot => if patch.any(other => are_beside(spot, other)) { 1 } else { unreachable })
  loop {
    before = copy steps
    for i, a in paved {
      for j, b in paved {
        if are_beside(a, b) { steps[i] = min(steps[i], steps[j] + 1) }
      }
    }

    if steps == before { return steps }
  }
}

// For each paved spot in the order of plowing, the distance and number of each pile in its reach.
fn preferences(plan: Plan, piles: [List<Spot>]) -> List<List<(Int, Int)>> {
  paved = spots(plan, square => square.ground == :pavement)
  var lists: List<List<(Int, Int)>> = List.filled(paved.size, [])
  for pile, patch in piles {
    for spot, steps in distances(paved, patch) {
      if steps * 10 <= plan.equipment.push_feet { lists[spot].push((steps, pile)) }
    }
  }

  lists
    .map(list => list.sorted())
    .sorted_by(list => if list.is_empty() { unreachable } else { list[0].0 })
}

// Returns false if no pile has room.
fn Outcome.pile_unit(edit self, wanted: [(Int, Int)], capacities: [Int], now: Overflow) -> Bool {
  for (_, pile) in wanted {
    if @loads[pile] < capacities[pile] {
      @loads[pile] += 1
      return true
    }

    @overflows[pile] = @overflows[pile] else now
  }

  false
}

pub fn outcome(plan: Plan) -> Outcome {
  piles = patches(plan)
  capacities = piles.map(patch => patch.size * 20 * plan.equipment.pile_feet)
  lists = preferences(plan, piles)
  var result = Outcome {
    loads: List.filled(piles.size, 0),
    overflows: List.filled(piles.size, none),
  }

  for index, event in plan.winter {
    var hauled = 0
    match event.weather {
      :storm(inches) => for inch in 1..=inches {
        for wanted in lists {
          if result.pile_unit(wanted, capacities, Overflow { stage: index + 1, inch }) { continue }
          if hauled % (plan.equipment.truck_yards * 10) == 0 { result.truckloads += 1 }
          hauled += 1
        }
      }
      :thaw(percent) => for edit load in result.loads {
        result.melted += load * percent / 100
        load -= load * percent / 100
      }
    }

    result.hauled += hauled
  }

  result
}
