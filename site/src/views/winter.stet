// The list of storms and thaws, to change and to put in order.
import icons { Icon }
import extra/sortable { Sortable }
import ../ledger { Percent }
import ../plan { Event, max_events }
import ../state/desk
import ../weather { Inches, Weather }
import ./timeline { WeatherIcon }

// The selector of what's dragged here.
pub const draggable = ".sortable-handle"

pub view Winter() {
  live is_full = desk.saved.winter.size == max_events

  <section class="panel padded">
    <h2>"The winter"</h2>
    <p class="muted">"A storm drops inches of snow. A thaw melts a share of every pile."</p>
    if desk.saved.winter.is_empty() { <p class="empty">"There are no storms or thaws yet."</p> }
    <Sortable
      items={desk.saved.winter}
      id={entry => entry.id}
      name={entry => name_of(entry)}
      label="Storms and thaws"
      by_handle_only
      tabindex="-1"
      class="events"
      on.move={desk.change(plan => value.apply(edit plan.winter, entry => entry.id))}
    >
      view row(entry) { <Row entry={entry}/> }
    </Sortable>
    <div class="row">
      <button disabled={@is_full} on.click={desk.change(plan => plan.add_event(:storm(6)))}>
        <Icon name={icons.snowflake}/> "Add a storm"
      </button>
      <button disabled={@is_full} on.click={desk.change(plan => plan.add_event(:thaw(25)))}>
        <Icon name={icons.sun}/> "Add a thaw"
      </button>
    </div>
    if @is_full {
      <p class="muted">"A winter holds up to {max_events} storms and thaws."</p>
    }
  </section>
}

fn name_of(entry: Event) -> Text {
  at = desk.saved.winter.find_where(other => other.id == entry.id) else return entry.name
  desk.saved.stage_name(at + 1)
}

view Row(entry: Event) {
  live name = name_of(entry)

  // A field that's being left may report the value that the plan already has. Saving that would
  // hide what the last change did, and could erase another tab's work.
  fn set_weather(weather: Weather) {
    if weather != entry.weather { desk.change(plan => plan.set_weather(entry.id, weather)) }
  }

  <div class="event">
    <WeatherIcon weather={entry.weather}/>
    <input
      aria-label="Name of {@name}"
      placeholder={@name}
      maxlength="40"
      value={entry.name}
      on.change={desk.change(plan => plan.rename_event(entry.id, value))}
    />
    <div class="input">
      match entry.weather {
        :storm(inches) => {
          <input
            type="number"
            min="1"
            max="60"
            required
            aria-label="Inches in {@name}"
            value={inches}
            on.change={set_weather(:storm(value))}
          />
          <span>"in"</span>
        }
        :thaw(percent) => {
          <input
            type="number"
            min="1"
            max="100"
            required
            aria-label="Percent melted in {@name}"
            value={percent}
            on.change={set_weather(:thaw(value))}
          />
          <span>"%"</span>
        }
      }
    </div>
    <button
      class="ghost icon"
      aria-label="Remove {@name}"
      on.click={desk.change(plan => plan.remove_event(entry.id))}
    >
      <Icon name={icons.x}/>
    </button>
  </div>
}
