// What to tell someone who points at a cell.
import ./forecast { Forecast }
import ./grid { Cell }
import ./layout { Layout, Source, are_choices_for, is_obstacle }
import ./piles { PileNumber }
import ./plan { Plan }
import ./routes
import ./traffic { Delivery }

// Each path is a route that the cell's snow takes.
pub data Inspection { sentence: Text, paths: List<List<Cell>> = [] }

// A push from this cell that leaves the pavement no sooner than the plan allows, is within the
// longest push, and ends where snow may lie.
spec fn is_allowed_push(path: [Cell], start: Cell, plan: Plan) -> Bool {
  path.first() == start
    and routes.is_plowable(path, plan.map, plan.equipment.curb_feet / grid.cell_feet)
    and (path.size - 1) * grid.cell_feet <= plan.equipment.push_feet
    and piles.may_pile_on(plan.map, path[path.size - 1])
}

pub fn inspect(forecast: Forecast, stage: Int, cell: Cell) -> Inspection {
  // README.md's row "The map follows the snow".
  claim every path in result.paths { is_allowed_push(path, cell, forecast.plan) }

  // Its row "Snow is never pushed through a building or a hydrant". That follows from the claim
  // above only while the code's `is_plowed` is right, since `is_plowable` goes by it. Saying it
  // again here keeps a slip in that code from changing it.
  claim every path in result.paths {
    every passed in path { not is_obstacle(forecast.plan.map.squares[passed]) }
  }

  match forecast.layout.sources.find_where(source => source.cell == cell) {
    some(index) => {
      var found = follow_snow(forecast, stage, index)
      if describe_assignment(forecast.layout, forecast.layout.sources[index]) is some(note) {
        found.sentence += " {note}"
      }

      found
    }
    none => Inspection { sentence: describe_unplowed(forecast, stage, cell) }
  }
}

fn follow_snow(forecast: Forecast, stage: Int, index: Int) -> Inspection {
  source = forecast.layout.sources[index]
  deliveries = forecast.stages[stage].traffic.deliveries[index]
  if deliveries.is_empty() { return look_ahead(forecast, stage, source) }

  parts = deliveries.map(delivery => describe_delivery(source, delivery))
  Inspection {
    sentence: "From here: {parts.join(", then ")}.",
    paths: deliveries.filter_map(delivery => match delivery.to {
      :pile(pile) => some(path_to(forecast, source, pile))
      :trucks => none
    }),
  }
}

fn look_ahead(forecast: Forecast, stage: Int, source: Source) -> Inspection {
  proved require are_choices_for(
    source.cell,
    forecast.layout.assignments.by_cell[source.cell],
    source.choices,
    forecast.layout.piles,
  )

  match forecast.stages[stage].after.next_destination(source.choices) {
    :pile(pile) => Inspection {
      sentence: "The next snow here goes to {describe_pile(source, pile)}.",
      paths: [path_to(forecast, source, pile)],
    }
    :trucks if forecast.layout.is_for_trucks(source.cell) => Inspection {
      sentence: "The next snow here is hauled.",
    }
    :trucks => Inspection {
      sentence: "No pile in reach has room, so the next snow here is hauled.",
    }
  }
}

fn path_to(forecast: Forecast, source: Source, pile: PileNumber) -> List<Cell> {
  proved require forecast.layout.has_route(source.cell, pile)
  claim is_allowed_push(result, source.cell, forecast.plan)
  claim forecast.layout.piles[pile].cells.has(result[result.size - 1])

  end = forecast.layout.piles[pile]
  spec map = forecast.layout.map
  spec curb_steps = forecast.layout.curb_steps
  proof routes.paths_are_plowable(end.routes, end.cells, map, curb_steps, source.cell)
  proof routes.paths_are_as_long_as_ways(end.routes, end.cells, map, curb_steps, source.cell)
  end.routes.path_from(source.cell)
}

fn describe_delivery(source: Source, delivery: Delivery) -> Text {
  match delivery.to {
    :pile(pile) => "{delivery.units} in to {describe_pile(source, pile)}"
    :trucks => "{delivery.units} in hauled away"
  }
}

// As in "pile A (40 ft)".
fn describe_pile(source: Source, pile: PileNumber) -> Text {
  choice = source.choices.first_where(it => it.pile == pile) else panic("the pile is out of reach")
  "pile {piles.letter(pile)} ({choice.steps * grid.cell_feet} ft)"
}

fn describe_assignment(layout: Layout, source: Source) -> Text? {
  assigned = try layout.assignments.by_cell[source.cell]
  :pile(pile) = assigned else return "Assigned to the trucks."
  reach = if layout.is_assigned_out_of_reach(source) { ", which is out of reach" } else { "" }
  "Assigned to pile {piles.letter(pile)}{reach}."
}

fn describe_unplowed(forecast: Forecast, stage: Int, cell: Cell) -> Text {
  if forecast.layout.piles.find_where(pile => pile.cells.has(cell)) is some(pile) {
    stock = forecast.stages[stage].after.piles[pile]
    room = stock.capacity - stock.load
    return "Pile {piles.letter(pile)} has room for {room.with_commas()} more of its {stock.capacity.with_commas()} units."
  }

  map = forecast.layout.map
  square = map.squares[cell]
  match square.ground {
    _ if square.has_hydrant => "A hydrant, which stays clear."
    _ if square.is_corner => "A corner, which stays clear so that drivers can see."
    :building => "A building. Snow has to go around it."
    _ if map.keep_clear()[cell] => "This cell is beside a hydrant, so it stays clear."
    else => "Plain lawn, which takes no snow."
  }
}
