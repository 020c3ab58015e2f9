// Strokes by mouse, finger and keys.
import test_tabs { css }
import ./helpers { drawn, sent, small_plan }
import ./page_helpers {
  drag_cells, map, open_lane, open_plan, path_of, point_at_cell, saved_plan, totals,
}
import ./weather { Weather }

with test_tabs

test "more pile lawn saves the hauling, and is still there after a reload" {
  tab = open_lane()
  tab.click("Pile lawn")
  drag_cells(tab, (5, 1), (6, 1))
  expect totals(tab) == "0 | $0 | 24 in"
  tab.reload()
  expect path_of(tab, "[data-pile=B] .pile-lawn") == "M50 0h20v20h-20z"
}

test "a building across the street stops snow from getting past" {
  tab = open_lane()
  tab.click("Building")
  drag_cells(tab, (3, 0), (3, 1))
  expect path_of(tab, ".building") == "M30 0h10v20h-10z"
  expect path_of(tab, ".hauled") == "M10 0h20v10h-20z"
}

test "a freehand stroke is one step to undo, and painting it twice adds none" {
  tab = open_lane()
  tab.click("Pavement")
  tab.click("Freehand")
  for _ in 0..2 { drag_cells(tab, (1, 1), (3, 2)) }
  tab.press("ctrl+z")
  expect saved_plan(tab).map == drawn(["o====oo"]) and tab.is_disabled("Undo")
  tab.click("Redo")
  expect saved_plan(tab).map == drawn(["o====oo", ".==", "..=="])
}

test "a stroke shows its effect at once, and a key that interrupts it leaves nothing" {
  tab = open_lane()
  tab.click("Pile lawn")
  point_at_cell(tab, 5, 1)
  tab.pointer_down()
  expect totals(tab) == "0 | $0 | 24 in"
  tab.press(each("escape", "2", "ctrl+z"))
  point_at_cell(tab, 6, 1)
  tab.pointer_up()
  expect totals(tab) == "2 | $200 | 24 in"
  expect saved_plan(tab).map == drawn(["o====oo"])
}

test "Look paints nothing" {
  tab = open_lane()
  drag_cells(tab, (0, 0), (9, 9))
  expect saved_plan(tab).map == drawn(["o====oo"])
}

test "a drag off the map stops at its edge" {
  tab = open_lane()
  tab.click("Eraser")
  drag_cells(tab, (1, 1), (-1, -1))
  expect saved_plan(tab).map == drawn(["..===oo"])
}

test "a finger's stroke is dropped when the mouse turns to something else" {
  set_time_limit(120s)
  tab = open_lane()
  tab.click("Send to")
  tab.finger_down(map, 35, 5)
  expect tab.count(css(".map .stroke")) == 1
  tab.click(each("Eraser", "Freehand", "The trucks", "Truck size"))
  expect tab.count(css(".map .stroke")) == 0
  tab.finger_up()
  plan = saved_plan(tab)
  expect plan.map == drawn(["o====oo"]) and plan.assignments == sent([])
}

test "an interrupted touch paints nothing" {
  tab = open_lane()
  tab.click("Building")
  tab.finger_down(map, 5, 15)
  tab.cancel_touch()
  expect path_of(tab, ".building") == ""
}

test "the keys can paint a box" {
  tab = open_lane()
  tab.focus(map)
  for key in ["4", "left", "space", "right", "down", "space"] { tab.press(key) }
  tab.reload()
  expect path_of(tab, ".building") == "M230 130h20v20h-20z"
}

test "hundreds of piles in the longest, deepest winter can still be painted" {
  set_time_limit(120s)
  lines: List<Text> = List.filled_by(26, row => (if row % 2 == 0 { "o=" } else { "==" }).repeat(24))
  var plan = small_plan(lines, List.filled(50, Weather.storm(60)))
  plan.equipment.push_feet = 300
  tab = open_plan(plan)
  tab.click("Pavement")
  drag_cells(tab, (0, 0), (0, 0))

  // 3,000 inches fall on 937 cells, and 311 piles take 20 units each.
  expect totals(tab) == "280,478 | $28,047,800 | 3,000 in"
}

test "a hydrant that Space has put on the map stays there" {
  tab = open_lane()
  tab.focus(map)
  for key in ["5", "left", "space"] { tab.press(key) }
  expect tab.count(css(".map .hydrant")) == 1
  tab.press(each("tab", "3", "f", "p"))
  expect tab.count(css(".map .hydrant")) == 1
}

test "Escape or Undo takes back a stroke that the keys have begun, and nothing more" {
  tab = open_lane()
  tab.click("Building")
  drag_cells(tab, (0, 1), (0, 1))
  for key in ["right", "space", "right", each("escape", "ctrl+z"), "tab"] { tab.press(key) }
  expect saved_plan(tab).map == drawn(["o====oo", "#"])
}

test "the mouse still paints after one press of Space" {
  tab = open_lane()
  tab.click("Building")
  drag_cells(tab, (0, 1), (0, 1))
  tab.press("space")
  drag_cells(tab, (2, 1), (3, 1))
  expect saved_plan(tab).map == drawn(["o====oo", "#.##"])
}

test "a stroke outlasts another pointer's being canceled, as a resting palm is" {
  tab = open_lane()
  tab.click("Building")
  tab.finger_down(map, 5, 15)
  tab.fire_event(map, "pointercancel")
  tab.finger_up()
  expect saved_plan(tab).map == drawn(["o====oo", "#"])
}
