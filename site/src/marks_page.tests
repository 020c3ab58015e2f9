// Hydrants and corners.
import test_tabs { css, open_tab }
import ./grid { cell_at }
import ./helpers { drawn }
import ./page_helpers {
  drag_cells, loads, look_at, open_file, open_lane, open_street, orders, paint, path_of,
  save_as_file, saved_plan, send, text_of, totals,
}
import ./shapes

with test_tabs

const corners: List<Text> = ["xxx", "xxx", "==="]
const all_hauled = "30 units cleared so far = 0 piled + 0 melted + 30 hauled"

test "the eraser takes off the hydrant, then the corner, then the ground" {
  tab = open_street(corners)
  paint(tab, "Hydrant", (1, 1), (1, 1))
  expect tab.count(css(".map .hydrant")) == 1
  expect look_at(tab, 1, 1) == "A hydrant, which stays clear."
  paint(tab, "Eraser", (1, 1), (1, 1))
  expect text_of(tab, ".balance") == all_hauled and loads(tab) == ""
  expect saved_plan(tab).map == drawn(corners) and tab.count(css(".map .hydrant")) == 0
  paint(tab, "Eraser", (1, 1), (1, 1))
  expect saved_plan(tab).map == drawn(["xxx", "xox", "==="]) and loads(tab) == "30"
  paint(tab, "Eraser", (1, 1), (1, 1))
  expect saved_plan(tab).map == drawn(["xxx", "x.x", "==="])
}

test "a corner that's painted across a hydrant is under it, even after a reload or in a file" {
  set_time_limit(120s)
  var tab = open_street(["ooo", "ooo", "==="])
  paint(tab, "Hydrant", (1, 1), (1, 1))
  paint(tab, "Corner", (0, 0), (2, 1))
  match each("at once", "reloaded", "from a file") {
    "reloaded" => tab.reload()
    "from a file" => {
      file = save_as_file(tab)
      tab = open_tab("/", browser: "neighbor")
      open_file(tab, file)
    }
    else => {}
  }

  paint(tab, "Eraser", (1, 1), (1, 1))
  expect text_of(tab, ".balance") == all_hauled and saved_plan(tab).map == drawn(corners)
}

test "erasing a hydrant from a paved corner opens the street again" {
  tab = open_street(["o.===="])
  tab.type("Push past the curb", "10")
  send(tab, (5, 0), (5, 0), "The trucks")
  for tool in ["Hydrant", "Corner"] { paint(tab, tool, (3, 0), (3, 0)) }
  expect tab.stored(:unsent, "plan")?.contains(`"map":["o.=*==.`) == true
  expect text_of(tab, ".balance") == "30 units cleared so far = 10 piled + 0 melted + 20 hauled"
  expect text_of(tab, ".caution")
    == "100 sq ft of pavement has no pile within a 150 ft push, so its snow is always hauled."
  paint(tab, "Eraser", (3, 0), (3, 0))
  expect tab.stored(:unsent, "plan")?.contains(`"map":["o.=+==.`) == true
  expect text_of(tab, ".balance") == "40 units cleared so far = 30 piled + 0 melted + 10 hauled"
  expect text_of(tab, ".caution") == ""
  expect look_at(tab, 4, 0) == "From here: 10 in to pile A (40 ft)."
}

test "a hydrant takes its surroundings out of a pile" {
  tab = open_lane()
  tab.press("5")
  drag_cells(tab, (7, 1), (7, 1))
  expect tab.attribute(css(".map .hydrant"), "transform") == "translate(75 15)"
  expect path_of(tab, ".keep-clear") == "M60 0h30v30h-30z"
  expect path_of(tab, "[data-pile=B] .pile-lawn") == "M50 0h10v10h-10z"
  expect text_of(tab, ".caution") == "100 sq ft of pile lawn stays empty for a hydrant or a corner."
}

test "snow goes around a hydrant, whose own cell isn't plowed" {
  tab = open_street(["o=!=", ".==="])
  expect look_at(tab, 3, 0) == "From here: 10 in to pile A (50 ft)."
  expect path_of(tab, ".route") == "M35 5L35 15L25 15L15 15L15 5L5 5"
  expect look_at(tab, 2, 0) == "A hydrant, which stays clear."
  expect path_of(tab, ".route") == ""
  expect text_of(tab, ".balance") == "50 units cleared so far = 50 piled + 0 melted + 0 hauled"
}

test "the contractor's map has no zone or arrow on a hydrant, and no arrow into it" {
  tab = open_street(["o=!=", ".==="])
  tab.click("Contractor’s map")
  expect text_of(tab, ".estimate")
    == "500 sq ft to clear. For 10 in of snow, expect 0 truckloads of 14 yd³."
  way = [(3, 0), (3, 1), (2, 1), (1, 1), (1, 0), (0, 0)].map(((x, y)) => cell_at(x, y))
  expect path_of(tab, ".zone") == shapes.area(way[..5])
  expect path_of(tab, ".arrows")
    == List.filled_by(5, step => shapes.arrow(way[step], way[step + 1])).reversed().join("")
  expect path_of(tab, ".hauled") == ""
}

test "the way around a hydrant counts toward the longest push" {
  tab = open_street(["o=!=", ".==="], push_feet: 40)
  expect text_of(tab, ".balance") == "50 units cleared so far = 40 piled + 0 melted + 10 hauled"
  expect totals(tab) == "1 | $180 | 10 in"
}

test "a hydrant cuts a narrow street in two, until it's erased" {
  tab = open_street(["o=!==="])
  expect text_of(tab, ".balance") == "40 units cleared so far = 10 piled + 0 melted + 30 hauled"
  expect totals(tab) == "1 | $180 | 10 in"
  expect text_of(tab, ".caution")
    == "300 sq ft of pavement has no pile within a 150 ft push, so its snow is always hauled."
  tab.reload()
  tab.click("Eraser")
  drag_cells(tab, (2, 0), (2, 0))
  expect text_of(tab, ".balance") == "50 units cleared so far = 50 piled + 0 melted + 0 hauled"
  expect totals(tab) == "0 | $0 | 10 in"
}

test "pavement that a hydrant cuts off uses another pile" {
  tab = open_street(["o=!====o"])
  expect text_of(tab, ".gauges .load") == "10 of 120 units | 40 of 120 units"
  expect look_at(tab, 3, 0) == "From here: 10 in to pile B (40 ft)."
  expect orders(tab)
    == ["A 100 sq ft 12 yd³ Lasts the winter Haul", "B 400 sq ft 12 yd³ Lasts the winter Haul"]
}

test "pavement on a corner is plowed and driven over" {
  tab = open_street(["o=+==="])
  expect text_of(tab, ".balance") == "50 units cleared so far = 50 piled + 0 melted + 0 hauled"
}
