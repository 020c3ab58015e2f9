// A plain version of the whole forecast, which shares none of its code, for tests to compare with.
import ./neighborhood { Square }
import ./plan { Plan }

// How things stand after one storm or thaw. Cleared, melted and hauled count the winter so far.
pub data Snapshot {
  loads: List<Int>,
  overflow_inches: List<Int?>,
  // For each paved cell, the pile that took each inch of this storm, or none if it was hauled.
  inches: List<List<Int?>>,
  // For each paved cell, the pile whose color it has on the map.
  colors: List<Int?>,
  cleared: Int = 0,
  melted: Int = 0,
  hauled: Int = 0,
  truckloads: Int = 0,
}

// A paved cell, with the distance and number of each pile that its snow tries, in order.
pub data Paved { cell: Int, wanted: List<(Int, Int)> }

pub data Outcome {
  piles: List<List<Int>>,
  capacities: List<Int>,
  // In the order of plowing.
  pavement: List<Paved>,
  // The first is the bare ground.
  snapshots: List<Snapshot>,
}

data Spot { x: Int, y: Int }

fn Spot.cell(self) -> Int { @y * 48 + @x }

const unreachable = 9999

fn spots(plan: Plan, is_wanted: fn(Square) -> Bool) -> List<Spot> {
  var found = List<Spot>()
  for index, square in plan.map.squares {
    if is_wanted(square) { found.push(Spot { x: index % 48, y: index / 48 }) }
  }

  found
}

fn are_beside(a: Spot, b: Spot) -> Bool { (a.x - b.x).abs() + (a.y - b.y).abs() == 1 }

fn patches(plan: Plan) -> List<List<Spot>> {
  var free = spots(plan, square => square.ground == :pile_lawn and not square.is_corner)
  for hydrant in spots(plan, square => square.has_hydrant) {
    free.retain(spot => max((spot.x - hydrant.x).abs(), (spot.y - hydrant.y).abs()) > 1)
  }

  var found = List<List<Spot>>()
  while not free.is_empty() {
    var patch: List<Spot> = [free.remove(0)]
    while free.find_where(spot => patch.any(other => are_beside(spot, other))) is some(at) {
      patch.push(free.remove(at))
    }

    found.push(patch)
  }

  found
}

// The positions of each two spots that share a side.
fn pairs_beside(paved: [Spot]) -> List<(Int, Int)> {
  var pairs = List<(Int, Int)>()
  for i, a in paved {
    for j, b in paved {
      if are_beside(a, b) { pairs.push((i, j)) }
    }
  }

  pairs
}

// Tries every walk out of the patch that crosses no more cells than may be unpaved, and gives the
// shortest that ends on each cell.
fn last_stretches(plan: Plan, patch: [Spot], blocked: Set<Spot>) -> Map<Spot, Int> {
  var lengths = Map<Spot, Int>(), ends: List<Spot> = patch
  for length in 1..=plan.equipment.curb_feet / 10 + 1 {
    var further = Set<Spot>()
    for end in ends {
      for (dx, dy) in [(1, 0), (-1, 0), (0, 1), (0, -1)] {
        spot = Spot { x: end.x + dx, y: end.y + dy }
        if 0 <= spot.x < 48 and 0 <= spot.y < 26 and not blocked.has(spot) { further.add(spot) }
      }
    }

    ends = further.keys()
    for end in ends {
      if not lengths.has(end) { lengths[end] = length }
    }
  }

  lengths
}

// Shortens the distances until none can be shortened.
fn distances(paved: [Spot], pairs: [(Int, Int)], stretches: Map<Spot, Int>) -> List<Int> {
  var steps = paved.map(spot => stretches.get(spot) else unreachable)
  loop {
    before = copy steps
    for (i, j) in pairs { steps[i] = min(steps[i], steps[j] + 1) }

    if steps == before { return steps }
  }
}

fn preferences(plan: Plan, piles: [List<Spot>]) -> List<Paved> {
  paved = spots(plan, square => square.ground == :pavement and not square.has_hydrant)
  pairs = pairs_beside(paved)
  obstacles = spots(plan, square => square.ground == :building or square.has_hydrant)
  blocked = Set.of(obstacles + piles.flat_map(patch => patch))
  var found = paved.map(spot => Paved { cell: spot.cell(), wanted: [] })
  for pile, patch in piles {
    for spot, steps in distances(paved, pairs, last_stretches(plan, patch, blocked)) {
      if steps * 10 <= plan.equipment.push_feet { found[spot].wanted.push((steps, pile)) }
    }
  }

  for edit spot in found { spot.wanted.sort() }
  found.sort_by(spot => if spot.wanted.is_empty() { unreachable } else { spot.wanted[0].0 })
  for edit spot in found {
    spot.wanted = match plan.assignments.by_cell[spot.cell] else continue {
      :trucks => []
      :pile(own) => spot.wanted.filter(it => it.1 == own) + spot.wanted.filter(it => it.1 != own)
    }
  }

  found
}

// Returns the pile that takes the unit, or none if no pile has room.
fn Snapshot.pile_unit(edit self, spot: Paved, capacities: [Int], inch: Int) -> Int? {
  for (_, pile) in spot.wanted {
    if @loads[pile] < capacities[pile] {
      @loads[pile] += 1
      return pile
    }

    @overflow_inches[pile] = @overflow_inches[pile] else inch
  }

  none
}

fn Snapshot.plow(edit self, depth: Int, pavement: [Paved], capacities: [Int], truck_yards: Int) {
  var room_in_truck = 0
  for inch in 1..=depth {
    for index, spot in pavement {
      pile = @pile_unit(spot, capacities, inch)
      @cleared += 1
      @inches[index].push(pile)
      @colors[index] = pile
      if pile is not none { continue }
      if room_in_truck == 0 {
        @truckloads += 1
        room_in_truck = truck_yards * 10
      }

      room_in_truck -= 1
      @hauled += 1
    }
  }
}

fn next_piles(pavement: [Paved], loads: [Int], capacities: [Int]) -> List<Int?> {
  pavement.map(spot => {
    spot.wanted.map(((_, pile)) => pile).first_where(pile => loads[pile] < capacities[pile])
  })
}

pub fn outcome(plan: Plan) -> Outcome {
  piles = patches(plan)
  capacities = piles.map(patch => patch.size * 20 * plan.equipment.pile_feet)
  pavement = preferences(plan, piles)
  empty = List.filled(piles.size, 0)
  var now = Snapshot {
    loads: empty,
    overflow_inches: List.filled(piles.size, none),
    inches: List.filled(pavement.size, []),
    colors: next_piles(pavement, empty, capacities),
  }

  var snapshots: List<Snapshot> = [now]
  for event in plan.winter {
    now.overflow_inches.fill(none)
    now.inches.fill([])
    now.truckloads = 0
    match event.weather {
      :storm(depth) => now.plow(depth, pavement, capacities, plan.equipment.truck_yards)
      :thaw(percent) => {
        for edit load in now.loads {
          now.melted += load * percent / 100
          load -= load * percent / 100
        }

        now.colors = next_piles(pavement, now.loads, capacities)
      }
    }

    snapshots.push(now)
  }

  cells = piles.map(patch => patch.map(spot => spot.cell()).sorted())
  Outcome { piles: cells, capacities, pavement, snapshots }
}
