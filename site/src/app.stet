import browser
import icons { Icon }
import widgets/dialog
import widgets/shortcuts
import widgets/tabs
import widgets/toasts
import widgets/tooltips
import ./commands
import ./state/desk
import ./state/playback
import ./state/unreadable
import ./views/accounts { Accounts }
import ./views/editor { Editor }
import ./views/help { Help }
import ./views/plan_menu { PlanMenu }
import ./views/settings { Settings }
import ./views/sheet { ContractorSheet }
import ./views/summary { Summary }
import ./views/timeline { Timeline }
import ./views/toolbar { Toolbar }
import ./views/winter { Winter }

table Screen | label: Str {
  planner    | "Planner"
  sheet      | "Contractor’s map"
}

// A field or a stroke is saved when it loses the focus, and a page that's closing wouldn't see
// that.
task save_before_leaving {
  loop {
    await Window.wait_for(["beforeunload", "pagehide"])
    leave_control()
  }
}

// Whether the latest press was on something that's dragged.
var may_be_dragging = false

// A mouse takes the focus as it presses, but a finger does so only with a tap. So a press on
// anything that's dragged ends the edit that has the focus, which is then saved first.
fn save_before_dragging() {
  document.on_pointerdown(event => {
    dragged = closest_to(event, ".map, [type=range], .sortable-handle")
    @may_be_dragging = dragged is not none
    if dragged is some(control) and not control.matches(":focus") { leave_control() }
  }, capture: true)

  // A refusal's message may come up under the finger, whose tap would then click Dismiss. A click
  // by the keys has a detail of 0.
  document.on_click(event => {
    if @may_be_dragging and event.detail > 0 and closest_to(event, "#notices") is not none {
      event.stop_propagation()
    }
  }, capture: true)
}

fn closest_to(event: browser.Event, selector: Str) -> Element? {
  event.target?.as<Element>()?.closest(selector)
}

// Stet keeps or refuses a number at its `change`, and acts on that verdict as the field is left.
// When code takes the focus, Stet hears the two in the other order, so this sends `change` first.
action leave_control() {
  overlap if running

  control = document.active_element else return
  if control.matches("[type=number]") {
    _ = await control.dispatch_event(browser.Event("change", bubbles: true))
  }

  control.blur()
}

view Page() {
  var screen = Screen.planner
  var listener = shortcuts.Listener()

  <div
    class="app"
    on.mount={save_before_dragging()}
    on.keydown={if @listener.press(event, commands.all()) is some(id) { commands.run(id) }}
  >
    <header class="top">
      <h1><Icon name={icons.snowflake}/>"Snow Pile Planner"</h1>
      <tabs.Tabs
        id="screens"
        class="screens"
        aria-label="Screens"
        items={Screen.all}
        selected={@screen}
        on.select={@screen = value}
      >
        view label(choice) { {choice.label} }
      </tabs.Tabs>
      <div class="actions">
        <HistoryButtons/>
        <PlanMenu/>
        <Help/>
      </div>
    </header>
    <main>
      if desk.is_unreadable {
        <p class="alert warning" role="alert">
          <span>"The plan that this browser saved can’t be read, so this is the example."</span>
          <button on.click={unreadable.download()}>"Download the unreadable plan"</button>
        </p>
      }
      <tabs.Panel id="screens" class="screen">
        match @screen {
          :planner => <Planner/>
          :sheet => <ContractorSheet forecast={desk.forecast}/>
        }
      </tabs.Panel>
    </main>
    <tooltips.Tooltips/>
    <toasts.ToastList/>
    <dialog.ConfirmDialog/>
  </div>
}

view HistoryButtons() {
  <button
    class="ghost icon"
    aria-label="Undo"
    data-tip="Undo"
    disabled={not desk.can_undo}
    on.click={commands.run(:undo)}
  >
    <Icon name={icons.undo_2}/>
  </button>
  <button
    class="ghost icon"
    aria-label="Redo"
    data-tip="Redo"
    disabled={not desk.can_redo}
    on.click={commands.run(:redo)}
  >
    <Icon name={icons.redo_2}/>
  </button>
}

view Planner() {
  <div class="planner">
    <div class="panel">
      <Toolbar/>
      <Editor/>
      <Timeline/>
    </div>
    <div class="results">
      <Summary
        forecast={desk.forecast}
        stage={playback.stage}
        truckloads_added={desk.truckloads_added}
      />
    </div>
    <div class="details">
      <Winter/>
      <Settings/>
    </div>
    <section class="panel padded">
      <h2>"Storm by storm"</h2>
      <Accounts forecast={desk.forecast}/>
    </section>
  </div>
}
