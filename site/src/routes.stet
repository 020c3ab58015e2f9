// The shortest ways along the pavement to one pile. A hydrant's cell doesn't count as pavement.
import ./grid { Cell, cell_count }
import ./neighborhood { Neighborhood }

// How far a cell is from the pile, and the cell that its snow is pushed to next.
pub data Way { steps: Int, next: Cell }

// A cell has no way if its snow can't get to the pile.
pub data Routes { ways: List<Way?> } where ways.size == cell_count

// Each way either is on the pile, or is on pavement and leads next door, one step nearer.
pub spec fn Routes.lead_to(self, pile: [Cell], map: Neighborhood) -> Bool {
  every cell: Cell {
    if @ways[cell] is some(way) {
      if way.steps == 0 {
        pile.has(cell)
      } else {
        way.steps > 0
          and map.is_plowed(cell)
          and grid.share_side(cell, way.next)
          and @ways[way.next]?.steps == way.steps - 1
      }
    }
  }
}

pub spec fn Routes.is_within(self, cell: Cell, steps: Int) -> Bool {
  @ways[cell] is some(way) and way.steps <= steps
}

pub spec fn Routes.end_within(self, steps: Int) -> Bool {
  every cell: Cell { @ways[cell] is none or @is_within(cell, steps) }
}

// No shortcut has been missed among the ways of up to this many steps: the pile's own cells are at
// 0, and pavement is at most one step further than any cell beside it.
pub spec fn Routes.are_shortest(self, pile: [Cell], map: Neighborhood, steps: Int) -> Bool {
  (every cell in pile { @is_within(cell, 0) }) and every near: Cell {
    every far: Cell {
      if @ways[near] is some(way)
          and way.steps < steps
          and map.is_plowed(far)
          and grid.share_side(near, far) {
        @is_within(far, way.steps + 1)
      }
    }
  }
}

pub fn find(map: Neighborhood, pile: [Cell], max_steps: Size) -> Routes {
  claim result.lead_to(pile, map)
  claim result.end_within(max_steps)
  claim result.are_shortest(pile, map, max_steps)

  var routes = starting_at(pile)
  var edge: List<Cell> = pile
  for steps in 0..max_steps {
    invariant routes.lead_to(pile, map) and routes.end_within(steps)
    invariant routes.are_shortest(pile, map, steps)
    invariant every cell: Cell { edge.has(cell) == (routes.ways[cell]?.steps == steps) }

    edge = routes.spread(map, edge, steps + 1)
  }

  routes
}

fn starting_at(pile: [Cell]) -> Routes {
  claim every cell: Cell {
    if pile.has(cell) { result.ways[cell]?.steps == 0 } else { result.ways[cell] is none }
  }

  var ways: List<Way?> = List.filled(cell_count, none)
  for next in pile { ways[next] = Way { steps: 0, next } }

  Routes { ways }
}

// Gives a way to the pavement beside `edge` that has none yet, and returns those cells.
fn Routes.spread(edit self, map: Neighborhood, edge: [Cell], steps: Int) -> List<Cell> {
  claim every cell: Cell { result.has(cell) or @ways[cell] == old @ways[cell] }
  claim every cell in result { old @ways[cell] is none and map.is_plowed(cell) }
  claim every cell in result {
    @ways[cell] is some(way)
      and way.steps == steps
      and edge.has(way.next)
      and grid.share_side(cell, way.next)
  }

  claim @surround(edge, map)

  var reached = List<Cell>()
  for next in edge {
    beside = grid.neighbors(next)
    for tried, cell in beside {
      invariant every far in beside[..tried] {
        if map.is_plowed(far) { @ways[far] is not none }
      }

      if map.is_plowed(cell) and @ways[cell] is none {
        @ways[cell] = Way { steps, next }
        reached.push(cell)
      }
    }
  }

  reached
}

// All the pavement beside these cells has a way.
spec fn Routes.surround(self, cells: [Cell], map: Neighborhood) -> Bool {
  every near in cells {
    every far: Cell {
      if map.is_plowed(far) and grid.share_side(near, far) { @ways[far] is not none }
    }
  }
}

// Whether a plow could push snow along these cells: each is beside the one before, and all but the
// last are plowed.
pub spec fn is_plowable(path: [Cell], map: Neighborhood) -> Bool {
  every i in 1..path.size {
    map.is_plowed(path[i - 1]) and grid.share_side(path[i - 1], path[i])
  }
}

spec fn Routes.are_followed_by(self, path: [Cell]) -> Bool {
  every i in 1..path.size {
    @ways[path[i - 1]] is some(way) and way.steps > 0 and way.next == path[i]
  }
}

// The cells that snow passes from `start` to the pile, with both ends.
pub fn Routes.path_from(self, start: Cell) -> List<Cell> {
  require @ways[start] is not none
  claim result.first() == start and @are_followed_by(result)
  claim result.last() is some(end) and (@ways[end] is none or @is_within(end, 0))

  var path: List<Cell> = [start], cell = start
  while @ways[cell] is some(way) and way.steps > 0 {
    invariant path.last() == cell and @are_followed_by(path)

    cell = way.next
    path.push(cell)
  }

  path
}

// Snow that follows its route stays on the pavement until it's on the pile, so it never goes
// through a building or a hydrant.
pub proof fn paths_stay_on_pavement(routes: Routes, pile: [Cell], map: Neighborhood, start: Cell) {
  require routes.lead_to(pile, map) and routes.ways[start] is not none
  claim is_plowable(routes.path_from(start), map)
  claim routes.path_from(start).last() is some(end) and pile.has(end)
}

// A route is as long as its first way says, so the limit on steps is a limit on the real push.
pub proof fn paths_are_as_long_as_ways(
  routes: Routes,
  pile: [Cell],
  map: Neighborhood,
  start: Cell,
) {
  require routes.lead_to(pile, map) and routes.ways[start] is not none
  claim routes.ways[start]?.steps == routes.path_from(start).size - 1

  path = routes.path_from(start)
  steps = routes.ways[start]?.steps else 0
  prove every i in 0..path.size { routes.ways[path[i]]?.steps == steps - i }
}

// However a plow could get to the pile within the limit, there's a route that's no longer.
pub proof fn no_path_is_missed(
  routes: Routes,
  pile: [Cell],
  map: Neighborhood,
  max_steps: Int,
  path: [Cell],
) {
  require routes.are_shortest(pile, map, max_steps)
  require 1 <= path.size <= max_steps + 1
    and is_plowable(path, map)
    and pile.has(path[path.size - 1])
  claim routes.is_within(path[0], path.size - 1)

  if path.size > 1 { no_path_is_missed(routes, pile, map, max_steps, path[1..]) }
}
