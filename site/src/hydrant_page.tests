import test_tabs
import ./grid { cell_at }
import ./page_helpers { drag_cells, look_at, open_street, orders, path_of, text_of, totals }
import ./shapes

with test_tabs

test "snow goes around a hydrant, whose own cell isn't plowed" {
  tab = open_street(["o=!=", ".==="])
  expect look_at(tab, 3, 0) == "From here: 10 in to pile A (50 ft)."
  expect path_of(tab, ".route") == "M35 5L35 15L25 15L15 15L15 5L5 5"
  expect look_at(tab, 2, 0) == "A hydrant, which stays clear."
  expect path_of(tab, ".route") == ""
  expect text_of(tab, ".balance") == "50 units cleared so far = 50 piled + 0 melted + 0 hauled"
}

test "the contractor's map has no zone or arrow on a hydrant, and no arrow into it" {
  tab = open_street(["o=!=", ".==="])
  tab.click("Contractor’s map")
  expect text_of(tab, ".estimate")
    == "500 sq ft to clear. For 10 in of snow, expect 0 truckloads of 14 yd³."
  way = [(3, 0), (3, 1), (2, 1), (1, 1), (1, 0), (0, 0)].map(((x, y)) => cell_at(x, y))
  expect path_of(tab, ".zone") == shapes.area(way[..5])
  expect path_of(tab, ".arrows")
    == List.filled_by(5, step => shapes.arrow(way[step], way[step + 1])).reversed().join("")
  expect path_of(tab, ".hauled") == ""
}

test "the way around a hydrant counts toward the longest push" {
  tab = open_street(["o=!=", ".==="], push_feet: 40)
  expect text_of(tab, ".balance") == "50 units cleared so far = 40 piled + 0 melted + 10 hauled"
  expect totals(tab) == "1 | $180 | 10 in"
}

test "a hydrant cuts a narrow street in two, until it's erased" {
  tab = open_street(["o=!==="])
  expect text_of(tab, ".balance") == "40 units cleared so far = 10 piled + 0 melted + 30 hauled"
  expect totals(tab) == "1 | $180 | 10 in"
  expect text_of(tab, ".caution")
    == "300 sq ft of pavement has no pile within a 150 ft push, so its snow is always hauled."
  tab.reload()
  tab.click("Eraser")
  drag_cells(tab, (2, 0), (2, 0))
  expect text_of(tab, ".balance") == "50 units cleared so far = 50 piled + 0 melted + 0 hauled"
  expect totals(tab) == "0 | $0 | 10 in"
}

test "pavement that a hydrant cuts off uses another pile" {
  tab = open_street(["o=!====o"])
  expect text_of(tab, ".gauges .load") == "10 of 120 units | 40 of 120 units"
  expect look_at(tab, 3, 0) == "From here: 10 in to pile B (40 ft)."
  expect orders(tab)
    == ["A 100 sq ft 12 yd³ Lasts the winter Haul", "B 400 sq ft 12 yd³ Lasts the winter Haul"]
}

test "pavement on a corner is plowed and driven over" {
  tab = open_street(["o=+==="])
  expect text_of(tab, ".balance") == "50 units cleared so far = 50 piled + 0 melted + 0 hauled"
}
