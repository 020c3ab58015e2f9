// Flakes that drift over the map while a storm plays.
import random
import ../shapes

data Flake { x: Int, y: Int, radius: F64 }

const flakes = scatter(90)

fn scatter(count: Size) -> List<Flake> {
  var dice = random.new(1)
  List.filled_by(count, _ => Flake {
    x: dice.below(shapes.width),
    y: dice.below(shapes.height),
    radius: 0.7 + dice.float(),
  })
}

// There's a second sheet of flakes above the map, so that the fall can loop without a seam.
pub view Snowfall() {
  <g class="snowfall">
    for index, flake in flakes key index {
      <circle cx={flake.x} cy={flake.y} r={flake.radius}/>
      <circle cx={flake.x} cy={flake.y - shapes.height} r={flake.radius}/>
    }
  </g>
}
