// Which cells a push may cross: pavement anywhere, and open lawn just before its pile.
import ./grid { Cell, cell_count }
import ./neighborhood { Neighborhood }
import ./piles

// Whether a push may be on this cell with so many steps left to its pile, if its last `curb_steps`
// cells needn't be paved. No snow stays on a cell that's crossed, so a keep-clear one will do.
pub spec fn may_cross(map: Neighborhood, cell: Cell, steps_left: Int, curb_steps: Int) -> Bool {
  map.is_plowed(cell) or (steps_left <= curb_steps and is_open(map, cell))
}

spec fn is_open(map: Neighborhood, cell: Cell) -> Bool {
  map.squares[cell].ground != :building
    and not map.squares[cell].has_hydrant
    and not piles.may_pile_on(map, cell)
}

pub type Terrain { pub readonly map: Neighborhood, pub readonly curb_steps: Size, open: List<Bool> }
  claim @open.size == cell_count and every cell: Cell { @open[cell] == is_open(@map, cell) }

pub fn Terrain.new(map: Neighborhood, curb_steps: Size = 0) -> Terrain {
  claim identical(result.map, map) and result.curb_steps == curb_steps

  keep_clear = map.keep_clear()
  open = List.filled_by(cell_count, cell => {
    match (map.squares[cell].ground, map.squares[cell].has_hydrant) {
      (:building, _) | (_, true) => false
      (:pile_lawn, _) => keep_clear[cell]
      else => true
    }
  })

  Terrain { map, curb_steps, open }
}

pub fn Terrain.allows(self, cell: Cell, steps_left: Int) -> Bool {
  claim result == may_cross(@map, cell, steps_left, @curb_steps)

  if steps_left <= @curb_steps { @open[cell] } else { @map.is_plowed(cell) }
}
