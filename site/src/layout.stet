// Which piles each paved cell can send its snow to. This doesn't depend on the weather.
import ./grid { Cell }
import ./neighborhood { Neighborhood, Square }
import ./piles
import ./routes { Routes }

pub data Pile { cells: List<Cell>, routes: Routes }

// A pile, by its place in the layout's list, and how far away it is.
pub data Choice { pile: Size, steps: Int }

// A plowed cell, and the piles that are in its reach, nearest first.
pub data Source { cell: Cell, choices: List<Choice> }

pub type Layout {
  pub readonly map: Neighborhood,
  pub readonly piles: List<Pile>,
  // These are in the order that they're plowed, which begins with the cells nearest to a pile.
  pub readonly sources: List<Source>,
}
  // No pile covers a cell that has to stay clear, and no route leaves the pavement.
  claim every pile in @piles {
    every cell in pile.cells { piles.may_pile_on(@map, cell) }
  }
  claim every pile in @piles { pile.routes.lead_to(pile.cells, @map) }
  // A pile in two parts would carry snow across whatever lies between them.
  claim every pile in @piles {
    piles.is_connected(pile.cells) and piles.is_whole(pile.cells, @map)
  }
  claim piles.cover_lawn(@piles.map(pile => pile.cells), @map)
  // A hydrant or a building isn't plowed, and no route starts on one or steps onto one.
  claim every source in @sources { not is_obstacle(@map.squares[source.cell]) }
  claim every pile in @piles {
    every cell: Cell {
      if pile.routes.ways[cell] is some(way) {
        not is_obstacle(@map.squares[cell])
          and (way.steps == 0 or not is_obstacle(@map.squares[way.next]))
      }
    }
  }
  // All other pavement is plowed once, and only toward piles that it has a route to.
  claim @sources.size == @map.squares.count(square => square.is_plowed())
  claim every cell: Cell {
    (@map.squares[cell].ground == :pavement and not is_obstacle(@map.squares[cell]))
      == any source in @sources { source.cell == cell }
  }
  claim every source in @sources { are_choices_for(source.cell, source.choices, @piles) }

// What a plow must never hit. Only claims use this, so a slip in the code can't change it.
spec fn is_obstacle(square: Square) -> Bool {
  square.mark == :hydrant or square.ground == :building
}

// The choices are just the piles that the cell has a route to, nearest first, and then by letter.
pub spec fn are_choices_for(cell: Cell, choices: [Choice], among: [Pile]) -> Bool {
  (every choice in choices {
    choice.pile < among.size and among[choice.pile].routes.ways[cell]?.steps == choice.steps
  })
    and (every pile in 0..among.size {
      among[pile].routes.ways[cell] is none or any choice in choices { choice.pile == pile }
    })
    and every later in 0..choices.size {
      every earlier in 0..later { choices[earlier].comes_before(choices[later]) }
    }
}

pub spec fn Choice.comes_before(self, other: Choice) -> Bool {
  @steps < other.steps or (@steps == other.steps and @pile < other.pile)
}

// The layout is of this map, and has just those routes that are within the limit.
pub spec fn Layout.is_for(self, map: Neighborhood, max_steps: Int) -> Bool {
  @map == map and every pile in @piles {
    pile.routes.end_within(max_steps) and pile.routes.are_shortest(pile.cells, map, max_steps)
  }
}

pub spec fn Layout.has_route(self, cell: Cell, pile: Int) -> Bool {
  0 <= pile < @piles.size and @piles[pile].routes.ways[cell] is not none
}

// Whether a cell's snow should try this pile before that destination. Any pile in reach comes
// before the trucks.
pub spec fn Layout.prefers(self, cell: Cell, pile: Int, destination: Size?) -> Bool {
  way = @piles.get(pile)?.routes.ways[cell] else return false
  other = destination else return true
  other_way = @piles.get(other)?.routes.ways[cell] else return true
  way.steps < other_way.steps or (way.steps == other_way.steps and pile < other)
}

pub fn Layout.new(map: Neighborhood, max_steps: Size) -> Layout {
  claim result.is_for(map, max_steps)
  claim result.piles.map(pile => pile.cells) == piles.find(map)

  found = piles.find(map).map(cells => Pile { cells, routes: routes.find(map, cells, max_steps) })
  plowed = map.cells_where(square => square.is_plowed())
  var sources = plowed.map(cell => Source { cell, choices: choices_for(cell, found) })
  sources.sort_by(source => source.choices.first()?.steps else 0)
  Layout { map, piles: found, sources }
}

// Of two piles that are equally near, the one with the earlier letter comes first.
fn choices_for(cell: Cell, among: [Pile]) -> List<Choice> {
  claim are_choices_for(cell, result, among)

  var choices = List<Choice>()
  for pile in 0..among.size {
    invariant every later in 0..choices.size {
      choices[later].pile < pile
        and every earlier in 0..later { choices[earlier].pile < choices[later].pile }
    }

    if among[pile].routes.ways[cell] is some(way) {
      choices.push(Choice { pile, steps: way.steps })
    }
  }

  choices.sort_by(choice => choice.steps)
  choices
}

pub fn Source.nearest_pile(self) -> Size? { @choices.first()?.pile }

// How many paved cells go to this pile while every pile has room. For none, it's how many have no
// pile in reach.
pub fn Layout.cells_served_by(self, pile: Size?) -> Int {
  @sources.count(source => source.nearest_pile() == pile)
}

pub fn Layout.can_reach(self, pile: Size) -> Bool {
  @sources.any(source => @piles[pile].routes.ways[source.cell] is not none)
}
