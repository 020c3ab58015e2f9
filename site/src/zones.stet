// Divides the pavement by where its snow is going at one stage of the winter.
import ./destinations { Destination }
import ./forecast { Forecast }
import ./grid { Cell }
import ./layout { Layout }
import ./season { Stage }
import ./traffic { destination_of, units_in }

pub data Zones { by_pile: List<List<Cell>>, hauled: List<Cell> = [] }

spec fn Zones.puts(self, cell: Cell, zone: Destination) -> Bool {
  :pile(pile) = zone else return @hauled.has(cell)
  pile < @by_pile.size and @by_pile[pile].has(cell)
}

pub fn Zones.new(forecast: Forecast, stage: Int) -> Zones {
  require 0 <= stage < forecast.stages.size

  // Each paved cell is in its own zone, and the zones hold nothing more.
  claim every index, source in forecast.layout.sources {
    result.puts(source.cell, zone_of(forecast.layout, forecast.stages[stage], index))
  }

  claim result.hauled.size + result.by_pile.sum(cells => cells.size) == forecast.layout.sources.size

  // The contractor is never sent to a pile that the plow can't get to.
  claim result.by_pile.size == forecast.layout.piles.size
  claim every pile, cells in result.by_pile {
    every cell in cells { forecast.layout.has_route(cell, pile) }
  }

  layout = forecast.layout
  var zones = Zones { by_pile: List.filled(layout.piles.size, []) }
  for index, source in layout.sources {
    match zone_of(layout, forecast.stages[stage], index) {
      :pile(pile) => zones.by_pile[pile].push(source.cell)
      :trucks => zones.hauled.push(source.cell)
    }
  }

  zones
}

// After a storm, a cell belongs where its last inch went. At any other stage, it belongs to the
// first of its choices that has room for the next storm.
fn zone_of(layout: Layout, stage: Stage, index: Size) -> Destination {
  proved require index < layout.sources.size and stage.traffic.keeps_the_rules(layout, stage.after)
  spec cell = layout.sources[index].cell
  spec made = stage.traffic.deliveries[index]
  claim if made.is_empty() { stage.after.is_next_for(cell, result, layout) }
  claim if not made.is_empty() { result == destination_of(made, units_in(made)) }
  claim if result is :pile(pile) { layout.has_route(cell, pile) }

  match stage.traffic.deliveries[index].last() {
    some(delivery) => delivery.to
    none => stage.after.next_destination(layout.sources[index].choices)
  }
}
