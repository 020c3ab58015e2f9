// The radio buttons that pick where Send to sends the snow.
import icons { Icon }
import ../commands
import ../destinations { Pick }
import ../piles
import ../state/desk
import ../state/pick
import ./map { tints }

pub view PickButtons() {
  <div class="pick-buttons" role="radiogroup" aria-label="Where the snow goes">
    <div class="piles">
      for index, pile in desk.forecast.layout.piles key index {
        <PickButton to={:pile(pile.cells)} name="Pile {piles.letter(index)}">
          <b class="letter tint-{index % tints}">{piles.letter(index)}</b>
        </PickButton>
      }
    </div>
    <PickButton to={:trucks} name="The trucks"><Icon name={icons.truck}/> "The trucks"</PickButton>
    <PickButton to={:nearest} name="Nearest pile">"Nearest pile"</PickButton>
  </div>
}

view PickButton(to: Pick, name: Str, children: view()) {
  <label>
    <input
      type="radio"
      name="pick"
      aria-label={name}
      checked={pick.picked == to}
      on.change={commands.run(:choose_pick(to))}
    />
    children()
  </label>
}
