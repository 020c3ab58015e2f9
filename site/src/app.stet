import icons { Icon }
import widgets/shortcuts
import widgets/tooltips
import ./commands
import ./state/desk
import ./state/playback
import ./views/editor { Editor }
import ./views/settings { Settings }
import ./views/summary { Summary }
import ./views/timeline { Timeline }
import ./views/toolbar { Toolbar }
import ./views/winter { Winter }

view Page() {
  var listener = shortcuts.Listener()

  <div
    class="app"
    on.keydown={if @listener.press(event, commands.all()) is some(id) { commands.run(id) }}
  >
    <header class="top">
      <h1><Icon name={icons.snowflake}/>"Snow Pile Planner"</h1>
      <div class="actions">
        <HistoryButtons/>
      </div>
    </header>
    <main><Planner/></main>
    <tooltips.Tooltips/>
  </div>
}

view HistoryButtons() {
  <button
    class="ghost icon"
    aria-label="Undo"
    data-tip="Undo"
    disabled={not desk.can_undo}
    on.click={commands.run(:undo)}
  >
    <Icon name={icons.undo_2}/>
  </button>
  <button
    class="ghost icon"
    aria-label="Redo"
    data-tip="Redo"
    disabled={not desk.can_redo}
    on.click={commands.run(:redo)}
  >
    <Icon name={icons.redo_2}/>
  </button>
}

view Planner() {
  <div class="planner">
    <div class="panel">
      <Toolbar/>
      <Editor/>
      <Timeline/>
    </div>
    <div class="results"><Summary forecast={desk.forecast} stage={playback.stage}/></div>
    <div class="details">
      <Winter/>
      <Settings/>
    </div>
  </div>
}
