// The winter as a row of buttons. Each one's bar shows where all the snow so far has gone.
import icons { Icon }
import ../ledger { Ledger }
import ../state/desk
import ../state/playback
import ../weather { Weather }

pub view Timeline() {
  <section aria-label="Timeline">
    <header>
      <button class="primary play" on.click={playback.toggle()}>
        if playback.is_playing {
          <Icon name={icons.square}/> "Stop"
        } else {
          <Icon name={icons.play}/> "Play the winter"
        }
      </button>
      <Balance account={desk.forecast.stages[playback.stage].after}/>
    </header>
    <div class="stages">
      for number in 0..desk.forecast.stages.size { <StageButton number={number}/> }
    </div>
  </section>
}

view Balance(account: Ledger) {
  <p class="balance">
    <span><b>{account.cleared.with_commas()}</b> " units cleared so far"</span> " = "
    <span><i class="piled"></i><b>{account.piled().with_commas()}</b> " piled"</span> " + "
    <span><i class="melted"></i><b>{account.melted.with_commas()}</b> " melted"</span> " + "
    <span><i class="hauled"></i><b>{account.hauled.with_commas()}</b> " hauled"</span>
  </p>
}

view StageButton(number: Int) {
  stage = desk.forecast.stages.get(number) else return
  name = desk.forecast.plan.stage_name(number)
  percent_per_unit = 100.0 / F64(max(desk.forecast.totals().cleared, 1))

  <button
    class="plain stage"
    aria-label="Show {name}"
    aria-pressed={number == playback.stage}
    on.click={playback.show(number)}
  >
    <span class="bar">
      if stage.truckloads > 0 {
        <span class="trucks"><Icon name={icons.truck}/>"{stage.truckloads}"</span>
      }
      if stage.after.hauled > 0 {
        <span class="hauled" style.height="{F64(stage.after.hauled) * percent_per_unit}%"></span>
      }
      <span class="melted" style.height="{F64(stage.after.melted) * percent_per_unit}%"></span>
      <span class="piled" style.height="{F64(stage.after.piled()) * percent_per_unit}%"></span>
    </span>
    <span class="amount">
      if desk.forecast.plan.winter.get(number - 1) is some(entry) {
        <WeatherIcon weather={entry.weather}/> {entry.weather.amount()}
      } else {
        "Start"
      }
    </span>
    <small>
      if number == 0 { "No snow" } else { {name} }
    </small>
  </button>
}

pub view WeatherIcon(weather: Weather) {
  match weather {
    :storm(_) => <span class="storm"><Icon name={icons.snowflake}/></span>
    :thaw(_) => <span class="thaw"><Icon name={icons.sun}/></span>
  }
}
