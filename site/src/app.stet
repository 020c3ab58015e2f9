import icons { Icon }
import widgets/dialog
import widgets/shortcuts
import widgets/tabs
import widgets/toasts
import widgets/tooltips
import ./commands
import ./state/desk
import ./state/playback
import ./state/unfinished
import ./state/unreadable
import ./views/accounts { Accounts }
import ./views/editor { Editor }
import ./views/help { Help }
import ./views/map
import ./views/plan_menu { PlanMenu }
import ./views/settings { Settings }
import ./views/sheet { ContractorSheet }
import ./views/summary { Summary }
import ./views/timeline { Timeline }
import ./views/toolbar { Toolbar }
import ./views/winter { Winter }

table Screen | label: Str {
  planner    | "Planner"
  sheet      | "Contractor’s map"
}

view Page() {
  var screen = Screen.planner
  var listener = shortcuts.Listener()

  <div
    class="app"
    on.mount={
      unfinished.end_before_dragging([map.draggable, settings.draggable, winter.draggable])
      unfinished.swallow_stray_clicks_on_messages()
    }
    on.keydown={if @listener.press(event, commands.all()) is some(id) { commands.run(id) }}
  >
    <header class="top">
      <h1><Icon name={icons.snowflake}/>"Snow Pile Planner"</h1>
      <tabs.Tabs
        id="screens"
        class="screens"
        aria-label="Screens"
        items={Screen.all}
        selected={@screen}
        on.select={@screen = value}
      >
        view label(item) { {item.label} }
      </tabs.Tabs>
      <div class="actions">
        <HistoryButtons/>
        <PlanMenu/>
        <Help/>
      </div>
    </header>
    <main>
      if desk.is_unreadable {
        <p class="alert warning" role="alert">
          <span>"The plan that this browser saved can’t be read, so this is the example."</span>
          <button on.click={unreadable.download()}>"Download the unreadable plan"</button>
        </p>
      }
      <tabs.Panel id="screens" class="screen">
        match @screen {
          :planner => <Planner/>
          :sheet => <ContractorSheet forecast={desk.forecast}/>
        }
      </tabs.Panel>
    </main>
    <tooltips.Tooltips/>
    <toasts.ToastList/>
    <dialog.ConfirmDialog/>
  </div>
}

view HistoryButtons() {
  <button
    class="ghost icon"
    aria-label="Undo"
    data-tip="Undo"
    disabled={not desk.can_undo}
    on.click={commands.run(:undo)}
  >
    <Icon name={icons.undo_2}/>
  </button>
  <button
    class="ghost icon"
    aria-label="Redo"
    data-tip="Redo"
    disabled={not desk.can_redo}
    on.click={commands.run(:redo)}
  >
    <Icon name={icons.redo_2}/>
  </button>
}

view Planner() {
  <div class="planner">
    <div class="panel">
      <Toolbar/>
      <Editor/>
      <Timeline/>
    </div>
    <div class="results">
      <Summary
        forecast={desk.forecast}
        stage={playback.stage}
        truckloads_added={desk.truckloads_added}
      />
    </div>
    <div class="details">
      <Winter/>
      <Settings/>
    </div>
    <section class="panel padded">
      <h2>"Storm by storm"</h2>
      <Accounts forecast={desk.forecast}/>
    </section>
  </div>
}
