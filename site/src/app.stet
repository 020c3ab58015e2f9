import icons { Icon }
import ./state/desk
import ./state/playback
import ./views/map { Map }
import ./views/summary { Summary }
import ./views/timeline { Timeline }

view Page() {
  <div class="app">
    <header class="top">
      <h1><Icon name={icons.snowflake}/>"Snow Pile Planner"</h1>
    </header>
    <main><Planner/></main>
  </div>
}

view Planner() {
  <div class="planner">
    <div class="panel">
      <Map
        forecast={desk.forecast}
        stage={playback.stage}
        role="img"
        aria-label="Neighborhood map"
      />
      <Timeline/>
    </div>
    <Summary forecast={desk.forecast} stage={playback.stage}/>
  </div>
}
