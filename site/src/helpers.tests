import ./equipment { Equipment }
import ./grid
import ./neighborhood { Neighborhood }
import ./plan { Plan }
import ./sketch
import ./weather { Weather }

// The lines begin at the top left, and the rest is lawn.
pub fn drawn(lines: [Text]) -> Neighborhood {
  var rows: List<Text> = lines
  rows.grow_by(grid.rows - lines.size, "")
  sketch.read(rows.map(row => row.pad_end(grid.columns, fill: '.')))
    else panic("the test's sketch can't be read")
}

// Each cell of a pile holds 20 units, and a truck holds 10 and costs $100.
pub fn small_plan(lines: [Text], winter: [Weather]) -> Plan {
  equipment = Equipment { pile_feet: 1, truck_yards: 1, load_dollars: 100 }
  var plan = Plan { name: "Test Lane", map: drawn(lines), winter: [], equipment }
  for weather in winter { plan.add_event(weather) }
  plan
}
