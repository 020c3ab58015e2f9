// Saving a plan as a file, opening one, and starting over.
import browser
import icons { Icon }
import json
import uploads
import widgets/dialog
import widgets/menus { Menu, MenuItem }
import widgets/toasts
import ../assignments { Assignments }
import ../commands
import ../example
import ../neighborhood { Neighborhood }
import ../plan { Plan }
import ../state/desk
import ../state/playback
import ../state/unreadable

pub view PlanMenu() {
  var is_opening = false

  <Menu class="ghost">
    view label() { "Plan" <Icon name={icons.chevron_down}/> }
    <MenuItem on.click={start_blank()}>"Start a blank map"</MenuItem>
    <MenuItem on.click={load(example.alder_court())}>"Load the example"</MenuItem>
    <MenuItem on.click={download()}>"Save as a file"</MenuItem>
    <MenuItem on.click={@is_opening = true}>"Open a file…"</MenuItem>
    if unreadable.is_on_offer {
      <MenuItem on.click={unreadable.download()}>"Download the unreadable plan"</MenuItem>
    }
  </Menu>
  if @is_opening { <OpenDialog on.close={@is_opening = false}/> }
}

view OpenDialog(on.close) {
  var is_refused = false

  action open(file: File) {
    restart if running

    if await Files.read_text(file) is some(text) and Plan.parse(text) is some(plan) {
      on.close()
      load(plan)
    } else {
      @is_refused = true
    }
  }

  <dialog.Dialog aria-label="Open a plan" on.close={on.close()}>
    <div class="stack">
      <h2>"Open a plan"</h2>
      <uploads.DropZone class="empty" on.files={for file in value { open(file) }}>
        <p>"Drop a saved plan here."</p>
        <uploads.FileButton
          accept=".json"
          multiple={false}
          on.files={for file in value { open(file) }}
        >
          "Choose a file"
        </uploads.FileButton>
      </uploads.DropZone>
      if @is_refused {
        <p class="danger" role="alert">"That file isn’t a snow plan. Yours hasn’t changed."</p>
      }
      <button on.click={on.close()}>"Close"</button>
    </div>
  </dialog.Dialog>
}

fn download() {
  plan = desk.latest()
  Files.download(File([json.pretty(json.encode(plan))], "{plan.title()} snow plan.json"))
}

action start_blank() {
  skip if running

  if not await may_replace("a blank map") { return }
  replace_plan(Plan { ..desk.latest(), name: "", map: Neighborhood(), assignments: Assignments() })
  commands.run(:choose_tool(:pavement))
}

action load(plan: Plan) {
  skip if running

  if not await may_replace("“{plan.title()}”") { return }
  replace_plan(plan)
  toasts.show("Opened “{plan.title()}”.")
}

// Undo doesn't outlast a reload, so ask before putting away anyone's own work.
fn may_replace(newcomer: Str) -> Bool {
  if desk.latest() == example.alder_court() { return true }
  await dialog.confirm(
    "Replace your plan with {newcomer}?",
    detail: "To keep both, save yours as a file first.",
    accept: "Replace",
  )
}

fn replace_plan(newcomer: Plan) {
  desk.open(newcomer)
  playback.reset()
}
