// Which piles each paved cell can send its snow to. This doesn't depend on the weather.
import ./assignments { Assignments }
import ./destinations { Destination }
import ./grid { Cell }
import ./neighborhood { Neighborhood, Square }
import ./piles { PileNumber }
import ./routes { Routes }
import ./terrain { Terrain }

pub data Pile { cells: List<Cell>, routes: Routes }

// A pile that a cell's snow may try, and how far away it is.
pub data Choice { pile: PileNumber, steps: Int }

pub data Source {
  cell: Cell,
  // How far the nearest pile is, whatever is assigned, or none if no pile is in reach.
  nearest_steps: Int?,
  // The piles that its snow tries, in order.
  choices: List<Choice>,
}

pub type Layout {
  pub readonly map: Neighborhood,
  // How many of the last cells that a push crosses needn't be paved.
  pub readonly curb_steps: Size,
  pub readonly assignments: Assignments,
  pub readonly piles: List<Pile>,
  // These are in the order that they're plowed, which begins with the cells nearest to a pile.
  pub readonly sources: List<Source>,
}
  // Each quoted rule is a row of README.md's table.
  //
  // What a route may cross. The first claim gives all of it, but by `may_cross`, which shares
  // `is_plowed` with the code. A slip there would change the claim too, so the next two say it
  // again from the squares alone.
  claim every pile in @piles { pile.routes.lead_to(pile.cells, @map, @curb_steps) }
  // "Snow is never pushed through a building or a hydrant": no route is on one or steps onto one.
  claim every pile in @piles {
    every cell: Cell {
      if pile.routes.ways[cell] is some(way) {
        not is_obstacle(@map.squares[cell])
          and (way.steps == 0 or not is_obstacle(@map.squares[way.next]))
      }
    }
  }
  // "A push leaves the pavement only near its pile", and never runs over a cell of any pile.
  claim every pile in @piles {
    every cell: Cell {
      if pile.routes.ways[cell] is some(way) and way.steps > 0 {
        (@map.squares[cell].ground == :pavement or way.steps <= @curb_steps)
          and every other in @piles { not other.cells.has(cell) }
      }
    }
  }
  // "Snow is never pushed through a building or a hydrant" once it's on its pile, either. A pile in
  // two parts would carry snow across whatever lies between them.
  claim every pile in @piles {
    piles.is_connected(pile.cells) and piles.is_whole(pile.cells, @map)
  }
  // "Snow is never piled on a keep-clear cell", and all other pile lawn is in exactly one pile.
  claim every pile in @piles {
    every cell in pile.cells { piles.may_pile_on(@map, cell) }
  }
  claim piles.cover_lawn(@piles.map(pile => pile.cells), @map)
  // "Cleared = piled + melted + hauled" counts each plowed cell once. The first claim goes by the
  // code's `is_plowed`, so the next two say again which cells those are.
  claim @sources.size == @map.squares.count(square => square.is_plowed())
  claim every cell: Cell {
    (@map.squares[cell].ground == :pavement and not is_obstacle(@map.squares[cell]))
      == any source in @sources { source.cell == cell }
  }
  claim every source in @sources { not is_obstacle(@map.squares[source.cell]) }
  // "Snow goes to a nearby pile with room" and "Assigned snow goes where it's sent": a cell tries
  // just the piles that it has a route to, in the right order. That those routes are the shortest,
  // and within the longest push, is `is_for`, which `Layout.new` claims.
  claim every source in @sources {
    are_choices_for(source.cell, @assignments.by_cell[source.cell], source.choices, @piles)
  }

// What a plow must never hit. Only claims use this, so a slip in the code can't change it.
pub spec fn is_obstacle(square: Square) -> Bool { square.has_hydrant or square.ground == :building }

// A cell that's assigned to the trucks has no choices. Any other has just the piles that it has a
// route to.
pub spec fn are_choices_for(
  cell: Cell,
  assigned: Destination?,
  choices: [Choice],
  among: [Pile],
) -> Bool {
  if assigned == :trucks { return choices.is_empty() }
  (every choice in choices {
    choice.pile < among.size and among[choice.pile].routes.ways[cell]?.steps == choice.steps
  })
    and (every pile in 0..among.size {
      among[pile].routes.ways[cell] is none or any choice in choices { choice.pile == pile }
    })
    and every later in 0..choices.size {
      every earlier in 0..later { choices[earlier].comes_before(choices[later], assigned) }
    }
}

// The assigned pile is first, and the rest go by distance, and then by letter.
pub spec fn Choice.comes_before(self, other: Choice, assigned: Destination?) -> Bool {
  if assigned == :pile(other.pile) { return false }
  if assigned == :pile(@pile) { return true }
  @steps < other.steps or (@steps == other.steps and @pile < other.pile)
}

// The layout is of this map, and has just those routes that are within the limits.
pub spec fn Layout.is_for(self, map: Neighborhood, max_steps: Int, curb_steps: Int) -> Bool {
  @map == map and @curb_steps == curb_steps and every pile in @piles {
    pile.routes.end_within(max_steps)
      and pile.routes.are_best(pile.cells, map, curb_steps, max_steps)
  }
}

pub spec fn Layout.has_route(self, cell: Cell, pile: PileNumber) -> Bool {
  pile < @piles.size and @piles[pile].routes.ways[cell] is not none
}

pub fn Layout.is_for_trucks(self, cell: Cell) -> Bool {
  claim result == (@assignments.by_cell[cell] is some(:trucks))

  @assignments.by_cell[cell] == :trucks
}

pub spec fn Layout.assigns(self, cell: Cell, pile: PileNumber) -> Bool {
  @assignments.by_cell[cell] is some(:pile(assigned)) and assigned == pile
}

// Whether a cell's snow should try this pile before that destination. Any pile in reach comes
// before the trucks, unless the cell is assigned to them.
pub spec fn Layout.prefers(self, cell: Cell, pile: PileNumber, destination: Destination) -> Bool {
  if @is_for_trucks(cell) { return false }
  way = @piles.get(pile)?.routes.ways[cell] else return false
  :pile(other) = destination else return true
  other_way = @piles.get(other)?.routes.ways[cell] else return true
  if @assigns(cell, other) { return false }
  if @assigns(cell, pile) { return true }
  way.steps < other_way.steps or (way.steps == other_way.steps and pile < other)
}

pub fn Layout.new(
  map: Neighborhood,
  max_steps: Size,
  curb_steps: Size = 0,
  assigned: Assignments = Assignments(),
) -> Layout {
  claim result.is_for(map, max_steps, curb_steps) and result.assignments == assigned
  claim result.piles.map(pile => pile.cells) == piles.find(map)

  land = Terrain(map, curb_steps: curb_steps)
  found = piles.find(map).map(cells => Pile { cells, routes: routes.find(land, cells, max_steps) })
  plowed = map.cells_where(square => square.is_plowed())
  var sources = plowed.map(cell => Source {
    cell,
    nearest_steps: found.filter_map(pile => pile.routes.ways[cell]?.steps).min(),
    choices: choices_for(cell, assigned.by_cell[cell], found),
  })

  sources.sort_by(source => source.nearest_steps else 0)
  Layout { map, curb_steps, assignments: assigned, piles: found, sources }
}

// Of two piles that are equally near, the one with the earlier letter comes first.
fn choices_for(cell: Cell, assigned: Destination?, among: [Pile]) -> List<Choice> {
  claim are_choices_for(cell, assigned, result, among)

  if assigned == :trucks { return [] }
  var choices = List<Choice>()
  for pile in 0..among.size {
    invariant every later in 0..choices.size {
      choices[later].pile < pile
        and every earlier in 0..later { choices[earlier].pile < choices[later].pile }
    }

    if among[pile].routes.ways[cell] is some(way) {
      choices.push(Choice { pile, steps: way.steps })
    }
  }

  match assigned {
    some(:pile(own)) => choices.sort_by(choice => (choice.pile != own, choice.steps))
    else => choices.sort_by(choice => choice.steps)
  }

  choices
}

// Where the cell's snow goes while every pile has room.
pub fn Source.first_destination(self) -> Destination {
  :pile(@choices.first()?.pile else return :trucks)
}

// How many paved cells go there while every pile has room.
pub fn Layout.cells_served_by(self, destination: Destination) -> Int {
  @sources.count(source => source.first_destination() == destination)
}

// How many paved cells are always hauled only because they have no pile in reach.
pub fn Layout.stranded_cells(self) -> Int {
  @sources.count(source => source.choices.is_empty() and not @is_for_trucks(source.cell))
}

pub fn Layout.is_assigned_out_of_reach(self, source: Source) -> Bool {
  @assignments.by_cell[source.cell] is some(:pile(pile))
    and source.first_destination() != :pile(pile)
}

pub fn Layout.can_reach(self, pile: PileNumber) -> Bool {
  @sources.any(source => @piles[pile].routes.ways[source.cell] is not none)
}
