// The contractor's map and the tables.
import test_tabs { css }
import ./helpers { small_plan }
import ./page_helpers { open_lane, open_plan, open_street, orders, path_of, send, text_of }
import ./weather { Weather }

with test_tabs

test "the table accounts for each storm and thaw" {
  tab = open_plan(small_plan(["o====oo"], [:storm(16), :thaw(50), :storm(12), :thaw(10)]))
  expect tab.texts(css(".accounts tbody tr:not([aria-hidden])")) == [
    "Storm 1 16 in 64 0 4 60 1",
    "Thaw 1 −50% 0 30 0 30 0",
    "Storm 2 12 in 48 0 18 60 2",
    "Thaw 2 −10% 0 6 0 54 0",
  ]
}

test "the contractor gets each cell's first choice, whichever storm was on show" {
  tab = open_lane()
  tab.click("Show Storm 2")
  tab.type("Neighborhood", "Elm Row")
  expect orders(tab) == [
    "A 200 sq ft 2 yd³ Overflows at inch 11 of “Storm 1” Use B",
    "B 200 sq ft 4 yd³ Overflows at inch 10 of “Storm 2” Use A",
  ]
  expect tab.is_visible("Elm Row: where the snow goes")
  expect text_of(tab, ".estimate")
    == "400 sq ft to clear. For 24 in of snow, expect 2 truckloads of 1 yd³."
  expect path_of(tab, "[data-pile=A] .zone") == "M10 0h20v10h-20z"
  expect path_of(tab, "[data-pile=B] .zone") == "M30 0h20v10h-20z"
  expect tab.has_text(css("ol"), "no more than 150 ft") and tab.has_text(css("ol"), "up to 1 ft")
}

test "the contractor is told the size of the trucks" {
  tab = open_lane()
  tab.type("Truck size", "7")
  tab.click("Contractor’s map")
  expect tab.has_text(css(".estimate"), "expect 1 truckload of 7 yd³.")
  expect tab.has_text(css(".sheet"), "a truck takes 70.") and tab.has_text(css("ol"), "up to 1 ft")
}

test "a printout has every row of a long winter, and no controls" {
  tab = open_plan(small_plan(["o="], List.filled(50, Weather.storm(1))))
  tab.click("Contractor’s map")
  expect tab.is_visible("Print or save as PDF") and tab.is_visible("Undo")
  tab.set_printing(true)
  expect not tab.is_visible("Print or save as PDF") and not tab.is_visible("Undo")
  expect tab.count(css(".accounts tbody tr"), showing: "Storm") == 50
}

test "a pile's way is carried across pavement that's hauled, and the legend says so" {
  tab = open_street(["o===="])
  send(tab, (1, 0), (2, 0), "The trucks")
  tab.click("Contractor’s map")
  expect path_of(tab, ".hauled") == "M10 0h20v10h-20z"
  expect path_of(tab, ".tint-0[data-crossing=A] .line")
    == "M38.66 8.66L28.66 8.66M28.66 8.66L18.66 8.66M18.66 8.66L8.66 8.66"
  expect tab.is_visible("Push across other pavement, to the pile of the line’s color")
}

test "two ways that cross keep to opposite sides, and every cell keeps its own arrow" {
  tab = open_street(["o====o"])
  send(tab, (1, 0), (1, 0), "Pile B")
  send(tab, (4, 0), (4, 0), "Pile A")
  expect text_of(tab, ".gauges .load") == "20 of 120 units | 20 of 120 units"
  tab.click("Contractor’s map")
  expect path_of(tab, "[data-pile=A] .arrows") == "M46 7L44 5L46 3M26 7L24 5L26 3"
  expect path_of(tab, "[data-pile=B] .arrows") == "M14 3L16 5L14 7M34 3L36 5L34 7"
  expect path_of(tab, ".tint-0[data-crossing=A] .line")
    == "M48.66 8.66L38.66 8.66M38.66 8.66L28.66 8.66M28.66 8.66L18.66 8.66M18.66 8.66L8.66 8.66"
  expect path_of(tab, ".tint-1[data-crossing=B] .line")
    == "M11.34 1.34L21.34 1.34M21.34 1.34L31.34 1.34M31.34 1.34L41.34 1.34M41.34 1.34L51.34 1.34"
  expect path_of(tab, "[data-crossing=A] .heads")?.starts_with("M37.80 8.66L42.20") == true
  expect path_of(tab, "[data-crossing=B] .heads")?.starts_with("M22.20 1.34L17.80") == true
}

test "a line has its pile's letter if another pile has the same color" {
  plan = small_plan(["o.".repeat(9), "=".repeat(17)], [], to: ["", "...I..........AB"])
  tab = open_plan(plan)
  tab.click("Contractor’s map")
  expect text_of(tab, ".tint-0[data-crossing] text") == "A | I"
  expect tab.count(css("[data-crossing=B] .line")) == 1
    and tab.count(css("[data-crossing] text")) == 2
}
