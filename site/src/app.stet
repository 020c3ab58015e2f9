import ./example
import ./forecast { Forecast }
import ./views/map { Map }

view Page() {
  live forecast = Forecast(example.alder_court())

  <main>
    <h1>"Snow Pile Planner"</h1>
    <Map forecast={@forecast} stage={5} role="img" aria-label="Neighborhood map"/>
  </main>
}
