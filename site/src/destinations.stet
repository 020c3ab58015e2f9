// Where Send to is set to send snow.
import ./grid { Cell }
import ./piles

// What's picked for Send to. A pile is known by its cells, since Undo or another tab can change its
// letter at any time.
pub type Pick = pile(List<Cell>) | trucks | nearest

// What Send to offers first, on a map that has these piles.
pub fn Pick.first(standing: [List<Cell>]) -> Pick {
  if standing.is_empty() { :trucks } else { :pile(standing[0]) }
}

// What a pick has become, now that the map has these piles.
pub fn Pick.followed(self, standing: [List<Cell>]) -> Pick {
  claim if self is not :pile(_) { result == self }

  // It goes where an assignment would, and to what's offered first only if its pile is gone.
  claim if self is :pile(former) {
    if piles.is_heir(none, former, standing) {
      result == Pick.first(standing)
    } else {
      any heir in 0..standing.size {
        piles.is_heir(heir, former, standing) and result == :pile(standing[heir])
      }
    }
  }

  :pile(cells) = self else return self
  :pile(standing[piles.heir_of(cells, standing) else return Pick.first(standing)])
}
