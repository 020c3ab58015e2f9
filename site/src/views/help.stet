import icons { Icon }
import widgets/dialog
import widgets/shortcuts
import ../commands

pub view Help() {
  var is_open = false

  <button
    class="ghost icon"
    aria-label="How it works"
    data-tip="How it works"
    on.click={@is_open = true}
  >
    <Icon name={icons.info}/>
  </button>
  if @is_open {
    <dialog.Dialog aria-labelledby="help-title" on.close={@is_open = false}>
      <div class="stack">
        <header class="row">
          <h2 id="help-title">"How it works"</h2>
          <button class="end" on.click={@is_open = false}>"Close"</button>
        </header>
        <p>
          "Paint the pavement to clear and the lawn that can take piles. Each connected patch of that lawn is one pile, apart from any corners and the cells around hydrants."
        </p>
        <p>
          "A storm is plowed an inch at a time. Unless you send it elsewhere, each cell’s snow goes along the pavement to the nearest pile that has room. A pile overflows when it first has to turn snow away. If no pile in reach has room, the snow is hauled."
        </p>
        <p>
          "The longest push ends at the pile’s edge, and the whole pile counts, however far back it goes. So paint only lawn that the machines can reach."
        </p>
        <p>
          "To let a pile stand back from the pavement, set “Push past the curb” in the contract. The last 10, 20 or 30 ft of a push can then cross lawn, but never a building, a hydrant or another pile. That lawn counts toward the longest push, but it isn’t plowed, and no snow stays on it. A line shows the way on the contractor’s map."
        </p>
        <p>
          "To say where snow goes, choose Send to, pick a pile or “The trucks”, and paint over the pavement. That snow tries its own pile first, and then the others in reach. Snow that’s sent to the trucks is always hauled. “Nearest pile” clears an assignment."
        </p>
        <p>
          "An assignment never stretches the longest push. While its pile is out of reach, its mark is hollow and it has no effect. It stays with its pile when the letters change."
        </p>
        <p>
          "To paint with the keyboard, go to the map and use the arrow keys. Space starts a stroke, and ends it."
        </p>
        <shortcuts.Sheet commands={commands.all()}/>
      </div>
    </dialog.Dialog>
  }
}
