import test_tabs { BrowserTab, css, wait }
import ./example
import ./grid { cell_at }
import ./page_helpers { Hand, map, open_on_touch_screen, raise_piles, saved_plan, text_of, totals }

with test_tabs

fn type_blizzard(tab: BrowserTab) {
  tab.tap("Inches in Blizzard")
  tab.type("Inches in Blizzard", "30")
}

test "a typed depth counts before a finger moves a slider" {
  tab = open_on_touch_screen(each(390, 1280))
  type_blizzard(tab)
  raise_piles(tab, :finger)
  expect totals(tab) == "11 | $1,980 | 67 in"
  expect text_of(tab, ".effect") == "Your last change saves 16 truckloads."
  tab.tap("Undo")
  expect tab.value("Pile height") == "6" and totals(tab) == "27 | $4,860 | 67 in"
  tab.tap("Undo")
  expect totals(tab) == "5 | $900 | 49 in"
}

test "a typed depth counts before a finger paints" {
  tab = open_on_touch_screen(each(390, 1280))
  tab.tap("Eraser")
  type_blizzard(tab)
  Hand.finger.drag(tab, map, (165, 195), (225, 195))
  expect totals(tab) == "51 | $9,180 | 67 in"
  expect text_of(tab, ".effect") == "Your last change adds 24 truckloads."
  tab.tap("Undo")
  expect saved_plan(tab).map == example.alder_court().map
  expect totals(tab) == "27 | $4,860 | 67 in"
}

test "a typed depth counts before a finger moves its storm" {
  tab = open_on_touch_screen(each(390, 1280))
  type_blizzard(tab)
  Hand.finger.drag(tab, "Move Blizzard", (16, 16), (16, -290))
  expect saved_plan(tab).winter[0].name == "Blizzard"
  expect totals(tab).ends_with("| 67 in")
  wait(1s)
  tab.tap("Undo")
  var expected = example.alder_court()
  expected.winter[6].weather = :storm(30)
  expect saved_plan(tab) == expected
}

test "a finger can scroll the page in the middle of typing" {
  tab = open_on_touch_screen(each(390, 1280))
  type_blizzard(tab)
  Hand.finger.drag(tab, css("h2", text: "The winter"), (20, 10), (20, 150))
  expect tab.is_focused("Inches in Blizzard") and tab.is_disabled("Undo")
}

test "a pinch with the eraser zooms and erases nothing, and the next touch erases" {
  tab = open_on_touch_screen(390)
  tab.tap("Eraser")
  width = tab.bounding_box(map).width
  tab.finger_down(map, 195, 195)
  tab.finger_down(map, 255, 195, finger: 2)
  tab.finger_move(map, 165, 195)
  tab.finger_move(map, 305, 195, finger: 2)
  tab.finger_up(finger: 2)
  tab.finger_move(map, 185, 205)
  tab.finger_up()
  wait(2s)
  expect totals(tab) == "5 | $900 | 49 in" and tab.is_disabled("Undo")
  expect tab.bounding_box(map).width > 1.5 * width
  tab.finger_down(map, 205, 195)
  tab.finger_up()
  var expected = example.alder_court()
  expected.map.squares[cell_at(20, 19)].ground = :lawn
  expect saved_plan(tab) == expected
}
