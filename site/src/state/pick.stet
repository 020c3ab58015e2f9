// Where Send to sends the snow.
import ../brush { Destination }
import ../neighborhood { Neighborhood }
import ../piles

// It's none until Send to is first chosen.
pub var destination: Destination? = none

pub fn choose(choice: Destination) { @destination = choice }

// What Send to shows as picked is picked, whether or not it's clicked.
pub fn show(map: Neighborhood) {
  if @destination is none { @destination = Destination.first(piles.find(map)) }
}

// This has to hear of each change to the map, since two may leave a pile none of its old cells.
pub fn follow(map: Neighborhood) {
  @destination = @destination.map(picked => picked.followed(piles.find(map)))
}
