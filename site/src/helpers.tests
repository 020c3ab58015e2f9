import ./equipment { Equipment }
import ./neighborhood { Neighborhood }
import ./plan { Plan }
import ./sketch
import ./weather { Weather }

pub fn drawn(lines: [Text]) -> Neighborhood {
  sketch.read(lines) else panic("the test's sketch can't be read")
}

// Each cell of a pile holds 20 units, and a truck holds 10 and costs $100.
pub fn small_plan(lines: [Text], winter: [Weather]) -> Plan {
  equipment = Equipment { pile_feet: 1, truck_yards: 1, load_dollars: 100 }
  var plan = Plan { name: "Test Lane", map: drawn(lines), winter: [], equipment }
  for weather in winter { plan.add_event(weather) }
  plan
}
