// Several fingers on the map, and what they do to a stroke.
import random
import test_tabs { BoundingBox, BrowserTab, css, wait }
import ./brush { Tool }
import ./example
import ./grid { cell_at }
import ./helpers { drawn, small_plan }
import ./page_helpers {
  map, open_lane, open_on_touch_screen, open_plan, point_at_cell, saved_plan, totals,
}

with test_tabs

test "a pinch with the eraser zooms and erases nothing, and the next touch erases" {
  tab = open_on_touch_screen(390)
  tab.tap("Eraser")
  width = tab.bounding_box(map).width
  tab.finger_down(map, 195, 195)
  tab.finger_down(map, 255, 195, finger: 2)
  tab.finger_move(map, 165, 195)
  tab.finger_move(map, 305, 195, finger: 2)
  tab.finger_up(finger: 2)
  tab.finger_move(map, 185, 205)
  tab.finger_up()
  wait(2s)
  expect totals(tab) == "5 | $900 | 49 in" and tab.is_disabled("Undo")
  expect tab.bounding_box(map).width > 1.5 * width
  tab.finger_down(map, 205, 195)
  tab.finger_up()
  var expected = example.alder_court()
  expected.map.squares[cell_at(20, 19)].ground = :lawn
  expect saved_plan(tab) == expected
}

test "a second finger drops the stroke, even if it lifts again at once" {
  tab = open_lane()
  tab.click("Building")
  tab.finger_down(map, 5, 15)
  tab.finger_down(map, 205, 105, finger: 2)
  tab.finger_up(finger: 2)
  tab.finger_move(map, 25, 15)
  tab.finger_up()
  expect saved_plan(tab).map == drawn(["o====oo"])
}

test "fingers that rest on the map don't disturb the mouse's stroke" {
  tab = open_lane()
  tab.click("Building")
  point_at_cell(tab, 0, 1)
  tab.pointer_down()
  for finger in 1..=2 { tab.finger_down(map, F64(100 * finger), 105, finger: finger) }
  tab.finger_move(map, 305, 105, finger: 2)
  for finger in 1..=2 { tab.finger_up(finger: finger) }
  point_at_cell(tab, 2, 1)
  tab.pointer_up()
  expect saved_plan(tab).map == drawn(["o====oo", "###"])
}

test "nothing paints until a pinch is over, however it began and ends" {
  set_time_limit(120s)
  tab = open_lane()
  tab.click(each("Look", "Eraser"))
  tab.finger_down(map, 5, 5)
  tab.finger_down(map, 205, 105, finger: 2)
  tab.finger_move(map, 505, 305, finger: 2)
  tab.finger_up()
  for key in ["4", "space", "space"] { tab.press_in(map, key) }
  tab.finger_down(map, 105, 55)
  tab.finger_up()
  if each(true, false) { tab.cancel_touch() } else { tab.finger_up(finger: 2) }
  expect tab.is_disabled("Undo")
  tab.click("Show all")
  wait(1s)
  tab.finger_down(map, 5, 15)
  tab.finger_up()
  expect saved_plan(tab).map == drawn(["o====oo", "#"])
}

test "a finger that lifts after the map has gone isn't taken for part of a pinch" {
  tab = open_lane()
  tab.click("Building")
  tab.finger_down(map, 5, 15)
  tab.finger_down(map, 205, 105, finger: 2)
  tab.click("Contractor’s map")
  for finger in 1..=2 { tab.finger_up(finger: finger) }
  tab.click("Planner")
  tab.finger_down(map, 15, 15)
  tab.finger_up()
  expect saved_plan(tab).map == drawn(["o====oo", ".#"])
}

const frame = css(".frame")
const plan = small_plan(List.filled(26, "ooo===###".repeat(5)), [:storm(10)])

// With one finger down, a second lands, the two spread, and then up to three come, move and go.
// Returns where the map is after each of those last steps, and once it has come to rest.
fn gesture(tab: BrowserTab, seed: Int, first_totals: Str) -> List<BoundingBox> {
  var dice = random.new(seed), down: List<Int> = [1, 2], places = List<BoundingBox>()
  tab.finger_down(frame, 400, 240, finger: 2)
  tab.finger_move(frame, 100, 180)
  for _ in 0..8 {
    (finger, x, y) = (1 + dice.below(3), F64(50 + dice.below(650)), F64(50 + dice.below(300)))
    if not down.has(finger) {
      tab.finger_down(frame, x, y, finger: finger)
      down.push(finger)
    } else if down.size > 1 and dice.below(3) == 0 {
      tab.finger_up(finger: finger)
      down.retain(other => other != finger)
    } else {
      tab.finger_move(frame, x, y, finger: finger)
    }

    expect totals(tab) == first_totals and tab.count(css(".map .stroke")) == 0
    places.push(tab.bounding_box(map))
  }

  for finger in down { tab.finger_up(finger: finger) }
  wait(2s)
  places + [tab.bounding_box(map)]
}

// Makes gestures of several fingers at random.
test "with any tool, several fingers move the map as they do with Look, and paint nothing" {
  set_time_limit(5m)
  tool = each(Tool.all[1..])
  tab = open_plan(plan)
  tab.set_frame_rate(10)
  (width, first_totals) = (tab.bounding_box(map).width, totals(tab))
  tab.finger_down(frame, 300, 220)
  with_look = gesture(tab, Int(tool), first_totals)
  expect with_look.any(place => place.width > width)
  tab.reload()
  tab.click(tool.label)

  // This finger gets to the same place by a stroke.
  tab.finger_down(frame, 200, 100)
  tab.finger_move(frame, 300, 220)
  expect gesture(tab, Int(tool), first_totals) == with_look
  expect saved_plan(tab) == plan and tab.is_disabled("Undo")
  expect tab.attribute(tool.label, "aria-pressed") == "true"
}
