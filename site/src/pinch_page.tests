// Makes gestures of several fingers at random, and expects every tool to do just what Look does.
import random
import test_tabs { BoundingBox, BrowserTab, css, wait }
import ./brush { Tool }
import ./helpers { small_plan }
import ./page_helpers { map, open_plan, saved_plan, totals }

with test_tabs

const frame = css(".frame")
const plan = small_plan(List.filled(26, "ooo===###".repeat(5)), [:storm(10)])

// With one finger down, a second lands, the two spread, and then up to three come, move and go.
// Returns where the map is after each of those last steps, and once it has come to rest.
fn gesture(tab: BrowserTab, seed: Int, first_totals: Str) -> List<BoundingBox> {
  var dice = random.new(seed), down: List<Int> = [1, 2], places = List<BoundingBox>()
  tab.finger_down(frame, 400, 240, finger: 2)
  tab.finger_move(frame, 100, 180)
  for _ in 0..8 {
    (finger, x, y) = (1 + dice.below(3), F64(50 + dice.below(650)), F64(50 + dice.below(300)))
    if not down.has(finger) {
      tab.finger_down(frame, x, y, finger: finger)
      down.push(finger)
    } else if down.size > 1 and dice.below(3) == 0 {
      tab.finger_up(finger: finger)
      down.retain(other => other != finger)
    } else {
      tab.finger_move(frame, x, y, finger: finger)
    }

    expect totals(tab) == first_totals and tab.count(css(".map .stroke")) == 0
    places.push(tab.bounding_box(map))
  }

  for finger in down { tab.finger_up(finger: finger) }
  wait(2s)
  places + [tab.bounding_box(map)]
}

test "with any tool, several fingers move the map as they do with Look, and paint nothing" {
  set_time_limit(5m)
  tool = each(Tool.all[1..])
  tab = open_plan(plan)
  tab.set_frame_rate(10)
  (width, first_totals) = (tab.bounding_box(map).width, totals(tab))
  tab.finger_down(frame, 300, 220)
  with_look = gesture(tab, Int(tool), first_totals)
  expect with_look.any(place => place.width > width)
  tab.reload()
  tab.click(tool.label)

  // This finger gets to the same place by a stroke.
  tab.finger_down(frame, 200, 100)
  tab.finger_move(frame, 300, 220)
  expect gesture(tab, Int(tool), first_totals) == with_look
  expect saved_plan(tab) == plan and tab.is_disabled("Undo")
  expect tab.attribute(tool.label, "aria-pressed") == "true"
}
