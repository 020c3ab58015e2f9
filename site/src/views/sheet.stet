// The sheet to print for the contractor.
import icons { Icon }
import extra/data_table { column }
import ../forecast { Forecast }
import ../orders
import ../wording
import ./accounts { Accounts }
import ./legend { Legend }
import ./map { Map, tints }

pub view ContractorSheet(forecast: Forecast) {
  live equipment = forecast.plan.equipment

  <article class="panel padded sheet light">
    <header>
      <hgroup>
        <h2>"{forecast.plan.title()}: where the snow goes"</h2>
        <p class="estimate">
          "{wording.square_feet(forecast.layout.sources.size)} to clear. "
          "For {forecast.inches().with_commas()} in of snow, expect "
          <b>"{forecast.truckloads().with_noun("truckload", "truckloads")}"</b>
          " of {@equipment.truck_yards} yd³."
        </p>
      </hgroup>
      <button class="primary" on.click={Window.print()}>
        <Icon name={icons.printer}/> "Print or save as PDF"
      </button>
    </header>
    // On bare ground, every cell points to its first choice.
    <Map
      forecast={forecast}
      stage={0}
      has_crossings
      class="drawing"
      role="img"
      aria-label="Where to push the snow"
    />
    <Legend has_crossings goes_past_curb={@equipment.curb_feet > 0}/>
    <ol>
      <li>{wording.directions(@equipment)}</li>
      <li>
        "Stack snow only inside the lettered areas, up to {@equipment.pile_feet} ft high, and never on yellow stripes."
      </li>
      <li>
        "When a pile is full, use the nearest one that has room. If none is in reach, haul the snow."
      </li>
    </ol>
    <PileTable forecast={forecast}/>
    <Accounts forecast={forecast}/>
  </article>
}

view PileTable(forecast: Forecast) {
  live columns = [
    column("letter", "Pile", sortable: false, width: 56),
    column("pavement", "Pavement", sortable: false, width: 130, numeric: true),
    column("holds", "Holds", sortable: false, width: 130, numeric: true),
    column("outlook", "Outlook", sortable: false),
    column("when_full", "When it’s full", sortable: false),
  ]
  live table =
    data_table.table(orders.for_piles(forecast), order => order.letter, @columns, is_paged: false)

  <data_table.Table table={@table} label="Piles" empty="There are no piles yet." class="orders">
    view cell(order, field) {
      match field {
        "letter" => <b class="letter tint-{order.pile % tints}">{order.letter}</b>
        else => "{@table.cell_text(order, field)}"
      }
    }
  </data_table.Table>
}
