// Where snow goes, and where Send to is set to send it.
import ./grid { Cell }
import ./piles { PileNumber }

// Where a cell's snow is assigned to go, or where it went.
pub type Destination = pile(PileNumber) | trucks

// The plows ask this of every unit of the winter, and in a browser `==` is slower.
pub fn Destination.is_same_as(self, other: Destination) -> Bool {
  claim result == (self == other)

  :pile(pile) = other else return self is :trucks
  self is :pile(own) and own == pile
}

// What's picked for Send to. This can't be a Destination. A pile's number holds for only one map,
// and a pick has to outlast changes to the map, so it knows its pile by its cells. And Nearest pile
// isn't a place, but the clearing of an assignment.
pub type Pick = pile(List<Cell>) | trucks | nearest

// What Send to offers first, on a map that has these piles.
pub fn Pick.first(standing: [List<Cell>]) -> Pick {
  if standing.is_empty() { :trucks } else { :pile(standing[0]) }
}

// What a pick has become, now that the map has these piles.
pub fn Pick.followed(self, standing: [List<Cell>]) -> Pick {
  claim if self is not :pile(_) { result == self }

  // It goes where an assignment would, and to what's offered first only if its pile is gone.
  claim if self is :pile(former) {
    if piles.is_heir(none, former, standing) {
      result == Pick.first(standing)
    } else {
      any heir in 0..standing.size {
        piles.is_heir(heir, former, standing) and result == :pile(standing[heir])
      }
    }
  }

  :pile(cells) = self else return self
  :pile(standing[piles.heir_of(cells, standing) else return Pick.first(standing)])
}
