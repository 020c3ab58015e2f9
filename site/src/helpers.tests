import ./assignments { Assignments }
import ./equipment { Equipment }
import ./grid
import ./neighborhood { Neighborhood }
import ./plan { Plan }
import ./sketch
import ./weather { Weather }

// The lines begin at the top left, and the rest is lawn.
pub fn drawn(lines: [Text]) -> Neighborhood {
  var rows: List<Text> = lines
  rows.grow_by(grid.rows - lines.size, "")
  sketch.read(rows.map(row => row.pad_end(grid.columns, fill: '.')))
    else panic("the test's sketch can't be read")
}

// The lines lie over a map's. A capital is a pile's letter, `t` is the trucks, and `.` is neither.
pub fn sent(lines: [Text]) -> Assignments {
  var found = Assignments()
  for row, line in lines {
    for column, character in line.bytes {
      found.by_cell[grid.cell_at(column, row)] = match character {
        '.' => none
        't' => some(:trucks)
        else => some(:pile(character - 'A'))
      }
    }
  }

  found
}

// Each cell of a pile holds 20 units, and a truck holds 10 and costs $100.
pub fn small_plan(lines: [Text], winter: [Weather], to: [Text] = []) -> Plan {
  equipment = Equipment { pile_feet: 1, truck_yards: 1, load_dollars: 100 }
  var plan = Plan {
    name: "Test Lane",
    map: drawn(lines),
    winter: [],
    equipment,
    assignments: sent(to),
  }

  for weather in winter { plan.add_event(weather) }
  plan
}
