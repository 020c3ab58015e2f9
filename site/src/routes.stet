// The shortest ways to one pile, along the pavement and then past the curb.
import ./grid { Cell, cell_count }
import ./neighborhood { Neighborhood }
import ./terrain { Terrain, may_cross }

// How far a cell is from the pile, how many of those steps are from an unpaved cell, and the cell
// that its snow is pushed to next.
pub data Way { steps: Int, unpaved: Int, next: Cell }

// The shorter way is the better, and of two that are as short, the one with fewer unpaved cells.
spec fn Way.is_as_good_as(self, steps: Int, unpaved: Int) -> Bool {
  @steps < steps or (@steps == steps and @unpaved <= unpaved)
}

spec fn one_if_unpaved(map: Neighborhood, cell: Cell) -> Int {
  if map.is_plowed(cell) { 0 } else { 1 }
}

// A cell has no way if snow can't get from it to the pile.
pub data Routes { ways: List<Way?> } where ways.size == cell_count

// Each way either is on the pile, or is on a cell that may be crossed that far from the pile and
// leads next door, one step nearer.
pub spec fn Routes.lead_to(self, pile: [Cell], map: Neighborhood, curb_steps: Int) -> Bool {
  every cell: Cell {
    if @ways[cell] is some(way) {
      if way.steps == 0 {
        pile.has(cell) and way.unpaved == 0
      } else {
        way.steps > 0
          and may_cross(map, cell, way.steps, curb_steps)
          and grid.share_side(cell, way.next)
          and @ways[way.next]?.steps == way.steps - 1
          and @ways[way.next]?.unpaved == way.unpaved - one_if_unpaved(map, cell)
      }
    }
  }
}

pub spec fn Routes.is_within(self, cell: Cell, steps: Int) -> Bool {
  @ways[cell] is some(way) and way.steps <= steps
}

pub spec fn Routes.end_within(self, steps: Int) -> Bool {
  every cell: Cell { @ways[cell] is none or @is_within(cell, steps) }
}

// No better way has been missed among those of up to this many steps: the pile's own cells are at
// 0, and no cell would gain by going through another one beside it.
pub spec fn Routes.are_best(
  self,
  pile: [Cell],
  map: Neighborhood,
  curb_steps: Int,
  steps: Int,
) -> Bool {
  (every cell in pile { @is_within(cell, 0) }) and every near: Cell {
    every far: Cell {
      if @is_within(near, steps - 1) and grid.share_side(near, far) {
        @gains_nothing(far, near, map, curb_steps)
      }
    }
  }
}

// If a push may go from `far` through `near`, then `far` has a way that's as good as that.
spec fn Routes.gains_nothing(
  self,
  far: Cell,
  near: Cell,
  map: Neighborhood,
  curb_steps: Int,
) -> Bool {
  if @ways[near] is some(ahead) and may_cross(map, far, ahead.steps + 1, curb_steps) {
    @ways[far] is some(way)
      and way.is_as_good_as(ahead.steps + 1, ahead.unpaved + one_if_unpaved(map, far))
  }
}

pub fn find(land: Terrain, pile: [Cell], max_steps: Size) -> Routes {
  claim result.lead_to(pile, land.map, land.curb_steps)
  claim result.end_within(max_steps)
  claim result.are_best(pile, land.map, land.curb_steps, max_steps)

  var routes = starting_at(pile)
  var edge: List<Cell> = pile
  for steps in 0..max_steps {
    // The routes are right for a push of this many steps, and the edge is where they end.
    invariant routes.lead_to(pile, land.map, land.curb_steps) and routes.end_within(steps)
    invariant routes.are_best(pile, land.map, land.curb_steps, steps)
    invariant every cell: Cell { edge.has(cell) == (routes.ways[cell]?.steps == steps) }

    edge = routes.spread(land, edge, steps + 1)
  }

  routes
}

fn starting_at(pile: [Cell]) -> Routes {
  claim every cell: Cell {
    if pile.has(cell) {
      result.ways[cell] == Way { steps: 0, unpaved: 0, next: cell }
    } else {
      result.ways[cell] is none
    }
  }

  var ways: List<Way?> = List.filled(cell_count, none)
  for next in pile { ways[next] = Way { steps: 0, unpaved: 0, next } }

  Routes { ways }
}

// Gives its best way to each cell beside `edge` that may be crossed and had none, and returns those
// cells. In a tie, the first way that was found stays.
fn Routes.spread(edit self, land: Terrain, edge: [Cell], steps: Int) -> List<Cell> {
  proved require @end_within(steps - 1) and every cell in edge { @ways[cell]?.steps == steps - 1 }
  claim @add_ring(old self, result, land, edge, steps) and @surround(edge, land)

  var reached = List<Cell>()
  for done, next in edge {
    ahead = @ways[next] else panic("a cell on the edge has no way")
    beside = grid.neighbors(next)
    for tried, cell in beside {
      invariant @add_ring(old self, reached, land, edge, steps) and @surround(edge[..done], land)
      invariant @ways[next] == ahead
        and every far in beside[..tried] { @gains_nothing(far, next, land.map, land.curb_steps) }

      if not land.allows(cell, steps) { continue }
      unpaved = ahead.unpaved + (if land.map.is_plowed(cell) { 0 } else { 1 })
      match @ways[cell] {
        some(known) => if known.steps < steps or known.unpaved <= unpaved { continue }
        none => reached.push(cell)
      }

      @ways[cell] = Way { steps, unpaved, next }
    }
  }

  reached
}

// The routes are as they were before, with a new way onto the edge from each cell of the ring.
spec fn Routes.add_ring(
  self,
  before: Routes,
  ring: [Cell],
  land: Terrain,
  edge: [Cell],
  steps: Int,
) -> Bool {
  (every cell: Cell { ring.has(cell) or @ways[cell] == before.ways[cell] }) and every cell in ring {
    before.ways[cell] is none
      and may_cross(land.map, cell, steps, land.curb_steps)
      and @ways[cell] is some(way)
      and way.steps == steps
      and edge.has(way.next)
      and grid.share_side(cell, way.next)
      and before.ways[way.next]?.unpaved == way.unpaved - one_if_unpaved(land.map, cell)
  }
}

// No cell beside these would gain by going through one of them.
spec fn Routes.surround(self, cells: [Cell], land: Terrain) -> Bool {
  every near in cells {
    every far: Cell {
      if grid.share_side(near, far) { @gains_nothing(far, near, land.map, land.curb_steps) }
    }
  }
}

// Whether a plow could push snow along these cells: each is beside the one before, and all but the
// last may be crossed that far from the end.
pub spec fn is_plowable(path: [Cell], map: Neighborhood, curb_steps: Int) -> Bool {
  every i in 1..path.size {
    may_cross(map, path[i - 1], path.size - i, curb_steps) and grid.share_side(path[i - 1], path[i])
  }
}

// How many of a push's cells are unpaved, leaving out the last, which is on the pile.
spec fn unpaved_in(path: [Cell], map: Neighborhood) -> Int {
  if path.size <= 1 { 0 } else { one_if_unpaved(map, path[0]) + unpaved_in(path[1..], map) }
}

spec fn Routes.are_followed_by(self, path: [Cell]) -> Bool {
  every i in 1..path.size {
    @ways[path[i - 1]] is some(way) and way.steps > 0 and way.next == path[i]
  }
}

// The cells that snow passes from `start` to the pile, with both ends.
pub fn Routes.path_from(self, start: Cell) -> List<Cell> {
  require @ways[start] is not none
  claim result.first() == start and @are_followed_by(result)
  claim result.last() is some(end) and (@ways[end] is none or @is_within(end, 0))

  var path: List<Cell> = [start], cell = start
  while @ways[cell] is some(way) and way.steps > 0 {
    invariant path.last() == cell and @are_followed_by(path)

    cell = way.next
    path.push(cell)
  }

  path
}

// Snow that follows its route stays on the pavement until its last few steps, and never goes
// through a building, a hydrant or another pile.
pub proof fn paths_are_plowable(
  routes: Routes,
  pile: [Cell],
  map: Neighborhood,
  curb_steps: Int,
  start: Cell,
) {
  require routes.lead_to(pile, map, curb_steps) and routes.ways[start] is not none
  claim is_plowable(routes.path_from(start), map, curb_steps)
  claim routes.path_from(start).last() is some(end) and pile.has(end)

  paths_are_as_long_as_ways(routes, pile, map, curb_steps, start)
}

// A route is as long as its ways say, so the limit on steps is a limit on the real push.
pub proof fn paths_are_as_long_as_ways(
  routes: Routes,
  pile: [Cell],
  map: Neighborhood,
  curb_steps: Int,
  start: Cell,
) {
  require routes.lead_to(pile, map, curb_steps) and routes.ways[start] is not none
  claim routes.ways[start]?.steps == routes.path_from(start).size - 1
  claim every i, cell in routes.path_from(start) {
    routes.ways[cell]?.steps == routes.path_from(start).size - 1 - i
  }

  path = routes.path_from(start)
  steps = routes.ways[start]?.steps else 0
  prove every i in 0..path.size { routes.ways[path[i]]?.steps == steps - i }
}

// A route has as many unpaved cells as its first way says.
pub proof fn ways_count_unpaved_cells(
  routes: Routes,
  pile: [Cell],
  map: Neighborhood,
  curb_steps: Int,
  path: [Cell],
) {
  require routes.lead_to(pile, map, curb_steps) and routes.are_followed_by(path)
  require path.size >= 1 and routes.is_within(path[path.size - 1], 0)
  claim routes.ways[path[0]]?.unpaved == unpaved_in(path, map)

  if path.size > 1 {
    ways_count_unpaved_cells(routes, pile, map, curb_steps, path[1..])
  }
}

// However a plow could get to the pile within the limit, there's a route that's no longer. If it's
// as long, it has no more unpaved cells.
pub proof fn no_path_is_missed(
  routes: Routes,
  pile: [Cell],
  map: Neighborhood,
  curb_steps: Int,
  max_steps: Int,
  path: [Cell],
) {
  require routes.lead_to(pile, map, curb_steps)
  require routes.are_best(pile, map, curb_steps, max_steps)
  require 1 <= path.size <= max_steps + 1
    and is_plowable(path, map, curb_steps)
    and pile.has(path[path.size - 1])
  claim routes.ways[path[0]] is some(way)
    and way.is_as_good_as(path.size - 1, unpaved_in(path, map))

  if path.size > 1 {
    no_path_is_missed(routes, pile, map, curb_steps, max_steps, path[1..])
  }
}
