// The answers: which pile overflows first, what's hauled, and how full each pile is.
import icons { Icon }
import ../forecast { Forecast }
import ../piles { PileNumber }
import ../wording
import ./map { tints }

pub view Summary(forecast: Forecast, stage: Int, truckloads_added: Int) {
  live verdict = wording.verdict(forecast)

  <aside aria-label="Results">
    <div class="verdict" class.good={@verdict.is_good} role="status">
      <h2>{@verdict.headline}</h2>
      <p>{@verdict.detail}</p>
      <dl class="totals">
        <div><dt>"Truckloads"</dt><dd>{forecast.truckloads().with_commas()}</dd></div>
        <div><dt>"Hauling cost"</dt><dd>"${forecast.dollars().with_commas()}"</dd></div>
        <div><dt>"Snowfall"</dt><dd>"{forecast.inches().with_commas()} in"</dd></div>
      </dl>
      <p class="effect" class.better={truckloads_added < 0} class.worse={truckloads_added > 0}>
        {wording.effect(truckloads_added)}
      </p>
    </div>
    if not forecast.layout.piles.is_empty() {
      <h3>
        if stage == 0 {
          "Piles before the snow"
        } else {
          "Piles after “{forecast.plan.stage_name(stage)}”"
        }
      </h3>
      <ul class="gauges">
        for pile in 0..forecast.layout.piles.size {
          <Gauge forecast={forecast} stage={stage} pile={pile}/>
        }
      </ul>
    }
    for warning in wording.warnings(forecast) {
      <p class="caution"><Icon name={icons.info}/><span>{warning}</span></p>
    }
  </aside>
}

view Gauge(forecast: Forecast, stage: Int, pile: PileNumber) {
  stock = forecast.stages.get(stage)?.after.piles.get(pile) else return
  letter = piles.letter(pile)

  <li class="tint-{pile % tints}">
    <b class="letter">{letter}</b>
    <span class="load">"{stock.load.with_commas()} of {stock.capacity.with_commas()} units"</span>
    <b class="percent" class.danger={not stock.has_room()}>
      if stock.has_room() { "{stock.percent_full()}%" } else { "Full" }
    </b>
    <span class="track"><span style.width="{stock.percent_full()}%"></span></span>
    <small>{wording.pile_fate(forecast, pile)}</small>
  </li>
}
