// Divides the pavement by where its snow is going at one stage of the winter.
import ./grid { Cell }
import ./layout { Layout }
import ./season { Stage }

pub data Zones { by_pile: List<List<Cell>>, hauled: List<Cell> = [] }

// After a storm, a cell belongs where its last inch went. At any other stage, it belongs to the
// nearest pile that has room for the next storm.
pub fn Zones.new(layout: Layout, stage: Stage) -> Zones {
  var zones = Zones { by_pile: List.filled(layout.piles.size, []) }
  for index, source in layout.sources {
    destination = match stage.traffic.deliveries[index].last() {
      some(delivery) => delivery.pile
      none => stage.after.first_with_room(source.choices)
    }

    match destination {
      some(pile) => zones.by_pile[pile].push(source.cell)
      none => zones.hauled.push(source.cell)
    }
  }

  zones
}
