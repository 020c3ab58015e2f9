// The page as a whole, with its results, its map and its timeline. Each other subject has a file
// whose name ends in _page.tests.
import test_tabs { BrowserTab, css, open_tab, wait }
import ./grid { cell_at }
import ./helpers { small_plan }
import ./page_helpers { open_lane, open_plan, path_of, point_at_cell, text_of, totals }
import ./shapes

with test_tabs

test "the example's piles and hydrants are on the map" {
  tab = open_tab("/")
  expect tab.count(css(".map .label")) == 6
  expect tab.count(css(".map .hydrant")) == 4
}

// This is README.md's example.
test "in the example, piles of 8 ft save two truckloads" {
  tab = open_tab("/")
  expect totals(tab) == "5 | $900 | 49 in"
  expect tab.is_visible("Pile F overflows first")
  expect tab.is_visible("That happens at inch 5 of “Nor’easter”.")
  expect tab.value("Pile height") == "6"
  tab.type("Pile height", "8")
  expect totals(tab) == "3 | $540 | 49 in"
  expect tab.is_visible("Your last change saves 2 truckloads.")
  tab.click("Contractor’s map")
  expect text_of(tab, ".estimate b") == "3 truckloads"
  expect text_of(tab, ".sheet ol").contains("up to 8 ft high")
}

test "the page opens at the first overflow, with the winter's totals" {
  tab = open_lane()
  expect text_of(tab, ".verdict h2") == "Pile A overflows first"
  expect tab.is_visible("That happens at inch 11 of “Storm 1”.")
  expect totals(tab) == "2 | $200 | 24 in"
  expect tab.is_visible("Piles after “Storm 1”")
  expect text_of(tab, ".gauges .load") == "20 of 20 units | 28 of 40 units"
  expect text_of(tab, ".gauges .percent") == "Full | 70%"
  expect text_of(tab, ".gauges small")
    == "Overflows at inch 11 of “Storm 1” | Overflows at inch 10 of “Storm 2”"
  expect text_of(tab, ".map .label text") == "A | B"
    and text_of(tab, ".map .label.full text") == "A"
  tab.resize(360, 740)
  expect text_of(tab, ".map .label text") == "A full | B 70%"
}

test "a label shows just its letter where more would cover the pavement" {
  tab = open_tab("/")
  expect text_of(tab, ".map .label text") == "A full | B 50% | C | D 41% | E 67% | F full"
}

test "even a pile of one cell has room for its label" {
  tab = open_plan(small_plan(["o====o"], [:storm(12)]))
  pavement = tab.bounding_box(css(".map .hauled"))
  labels = tab.bounding_boxes(css(".map .label"))
  expect labels.size == 2 and not labels.any(label => label.overlaps(pavement))
}

test "the map shows where each cell's snow is going" {
  tab = open_lane()
  expect path_of(tab, "[data-pile=B] .zone") == "M10 0h40v10h-40z"
  tab.click("Show Thaw 1")
  expect path_of(tab, "[data-pile=A] .zone") == "M10 0h20v10h-20z"
  expect path_of(tab, "[data-pile=A] .arrows") == "M16 7L14 5L16 3M26 7L24 5L26 3"
  expect path_of(tab, ".hauled") == ""
  tab.click("Show Storm 2")
  expect path_of(tab, ".hauled") == "M10 0h40v10h-40z"
}

fn arrow(from: (Int, Int), to: (Int, Int)) -> Text {
  shapes.arrow(cell_at(from.0, from.1), cell_at(to.0, to.1))
}

fn arrows_to(tab: BrowserTab, pile: Str) -> List<Text> {
  path = path_of(tab, "[data-pile={pile}] .arrows") else panic("there's no such pile")
  path.split('M').list()[1..].map(part => "M{part}").sorted()
}

// Pile A is nearest for four cells, so the winter's fifth inch fills it.
test "arrows go around a building, and turn when their pile is full" {
  tab = open_plan(small_plan(["o#=", "======oo"], [:storm(2), :storm(4)]))
  down = arrow((2, 0), (2, 1))
  east = List.filled_by(6, column => arrow((column, 1), (column + 1, 1)))
  tab.click("Show Storm 1")
  expect arrows_to(tab, "A")
    == [down, arrow((2, 1), (1, 1)), arrow((1, 1), (0, 1)), arrow((0, 1), (0, 0))].sorted()
  expect arrows_to(tab, "B") == east[3..]
  tab.click("Show Storm 2")
  expect arrows_to(tab, "A") == []
  expect arrows_to(tab, "B") == (east + [down]).sorted()
}

test "the balance and the bars follow the stage" {
  tab = open_lane()
  tab.click("Show Thaw 1")
  expect text_of(tab, ".balance") == "48 units cleared so far = 24 piled + 24 melted + 0 hauled"
  tab.click("Show Storm 2")
  expect text_of(tab, ".balance") == "96 units cleared so far = 60 piled + 24 melted + 12 hauled"
  expect text_of(tab, ".stage .trucks") == "2"
  for (part, height) in [("piled", "62.5%"), ("melted", "25%"), ("hauled", "12.5%")] {
    expect tab.attribute(css(".stage:last-child .{part}"), "style") == "height: {height};"
  }
}

test "the gauges and the mounds are as large as their loads" {
  tab = open_lane()
  tab.click("Show Thaw 1")
  expect tab.attribute(css(".gauges li:last-child .track span"), "style") == "width: 35%;"
  expect tab.count(css(`[data-pile=B] .lump[r="0"]`)) == 1
  tab.click("Show Storm 2")
  expect tab.count(css(`[data-pile=B] .lump[r="0"]`)) == 0
}

test "keys step through the winter, and stop at its ends" {
  tab = open_lane()
  for _ in 0..4 { tab.press(".") }
  expect tab.is_visible("Piles after “Storm 2”")
  for _ in 0..4 { tab.press(",") }
  expect tab.is_visible("Piles before the snow")
}

test "playing runs from bare ground to the end, and stops" {
  tab = open_lane()
  tab.click("Play the winter")
  expect tab.is_visible("Piles before the snow")
  wait(2500ms)
  expect tab.is_visible("Piles after “Thaw 1”")
  wait(5s)
  expect tab.is_visible("Piles after “Storm 2”") and tab.is_visible("Play the winter")
}

test "Stop or choosing a stage ends the playing" {
  tab = open_lane()
  tab.click("Play the winter")
  wait(1s)
  tab.click(each("Stop", "Show Storm 1"))
  wait(10s)
  expect tab.is_visible("Piles after “Storm 1”")
}

test "an empty plan says what to do" {
  tab = open_plan(small_plan([], []))
  tab.click("Play the winter")
  wait(5s)
  expect tab.is_visible("Nothing to plow yet")
  expect totals(tab) == "0 | $0 | 0 in"
}

test "pointing at the pavement traces its snow" {
  tab = open_lane()
  tab.click("Show Storm 2")
  point_at_cell(tab, 2, 0)
  expect text_of(tab, ".hint")
    == "From here: 5 in to pile A (20 ft), then 4 in to pile B (30 ft), then 3 in hauled away."
  expect path_of(tab, ".route") == "M25 5L15 5L5 5M25 5L35 5L45 5L55 5"
}

test "both screens fit a phone" {
  tab = open_tab("/")
  tab.resize(360, 740)
  for screen in ["Contractor’s map", "Planner"] {
    tab.click(screen)
    expect not tab.overflows_horizontally(css("html, .panel"))
  }
}

test "random use breaks nothing" {
  set_time_limit(120s)
  open_lane().run_random_steps(80)
}
