// What Send to has picked.
import ../destinations { Pick }
import ../neighborhood { Neighborhood }
import ../piles

// It's none until Send to is first chosen.
pub var picked: Pick? = none

pub fn choose(chosen: Pick) { @picked = chosen }

// What Send to shows as picked is picked, whether or not it's clicked.
pub fn show(map: Neighborhood) {
  if @picked is none { @picked = Pick.first(piles.find(map)) }
}

// This has to hear of each change to the map, since two may leave a pile none of its old cells.
pub fn follow(map: Neighborhood) {
  @picked = @picked.map(former => former.followed(piles.find(map)))
}
