// Where Send to can send the snow.
import icons { Icon }
import ../brush { Destination }
import ../commands
import ../piles
import ../state/desk
import ../state/pick
import ./map { tints }

pub view Destinations() {
  <div class="destinations" role="radiogroup" aria-label="Where the snow goes">
    <div class="piles">
      for index, pile in desk.forecast.layout.piles key index {
        <Choice to={:pile(pile.cells)} name="Pile {piles.letter(index)}">
          <b class="letter tint-{index % tints}">{piles.letter(index)}</b>
        </Choice>
      }
    </div>
    <Choice to={:trucks} name="The trucks"><Icon name={icons.truck}/> "The trucks"</Choice>
    <Choice to={:nearest} name="Nearest pile">"Nearest pile"</Choice>
  </div>
}

view Choice(to: Destination, name: Str, children: view()) {
  <label>
    <input
      type="radio"
      name="destination"
      aria-label={name}
      checked={pick.destination == to}
      on.change={commands.run(:pick(to))}
    />
    children()
  </label>
}
