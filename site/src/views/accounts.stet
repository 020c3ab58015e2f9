// A table of what became of the snow in each storm and thaw.
import fields
import extra/data_table { column }
import ../forecast { Forecast }

data Line {
  number: Int,
  name: Text,
  weather: Text,
  cleared: Text,
  melted: Text,
  hauled: Text,
  piled: Text,
  truckloads: Text,
}

Line is fields.Fields

fn lines_of(forecast: Forecast) -> List<Line> {
  List.filled_by(forecast.plan.winter.size, index => {
    stage = forecast.stages[index + 1]
    Line {
      number: index + 1,
      name: forecast.plan.stage_name(index + 1),
      weather: forecast.plan.winter[index].weather.amount(),
      cleared: stage.cleared().with_commas(),
      melted: stage.melted().with_commas(),
      hauled: stage.hauled().with_commas(),
      piled: stage.after.piled().with_commas(),
      truckloads: stage.truckloads.with_commas(),
    }
  })
}

pub view Accounts(forecast: Forecast) {
  // Each line follows from the one above, so they can't be sorted.
  live columns = [
    column("name", "Storm or thaw", sortable: false),
    column("weather", "Amount", sortable: false, numeric: true),
    column("cleared", "Cleared", sortable: false, numeric: true),
    column("melted", "Melted", sortable: false, numeric: true),
    column("hauled", "Hauled", sortable: false, numeric: true),
    column("piled", "Left in piles", sortable: false, numeric: true),
    column("truckloads", "Truckloads", sortable: false, numeric: true),
  ]
  live table =
    data_table.table(lines_of(forecast), line => "{line.number}", @columns, is_paged: false)

  <data_table.Table
    table={@table}
    label="Storm by storm"
    empty="There are no storms yet."
    class="accounts"
  />
  <small class="muted">
    "Snow is in units, and a truck takes {forecast.plan.equipment.truck_units()}. "
    "A storm’s last truck counts even if it isn’t full."
  </small>
}
