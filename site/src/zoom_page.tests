// A map that's zoomed in. Pinching is in pinch_page.tests.
import test_tabs { css, wait }
import ./page_helpers { drag_cells, map, open_lane, path_of, point_at_cell }

with test_tabs

test "paint lands under the pointer when the map is zoomed in" {
  tab = open_lane()
  tab.click("Zoom in")
  wait(1s)
  tab.click("Building")
  drag_cells(tab, (20, 10), (22, 11))
  expect path_of(tab, ".building") == "M200 100h30v20h-30z"
}

test "Look pans a map that's zoomed in, and a double click with a tool doesn't zoom" {
  tab = open_lane()
  tab.click("Zoom in")
  wait(1s)
  before = tab.bounding_box(map)
  drag_cells(tab, (20, 10), (24, 10))
  wait(2s)
  expect tab.bounding_box(map).x > before.x
  tab.click("Hydrant")
  point_at_cell(tab, 20, 10)
  tab.double_click(map)
  wait(1s)
  expect tab.bounding_box(map).width == before.width
}

test "a map that's zoomed in follows the keys' cursor" {
  tab = open_lane()
  tab.click("Zoom in")
  wait(1s)
  tab.focus(map)
  for _ in 0..10 { tab.press("up") }
  wait(1s)
  expect tab.bounding_box(css(".cursor")).overlaps(tab.bounding_box(css(".frame")))
}

test "the keys' cursor is in sight at every zoom, all the way to each edge" {
  set_time_limit(5m)
  tab = open_lane()
  tab.set_frame_rate(4)
  for _ in 0..each(0..=2) {
    tab.click("Zoom in")
    wait(1s)
  }

  tab.focus(map)
  for (key, cells) in [("up", 13), ("left", 24), ("down", 25), ("right", 47), ("left", 15)] {
    for _ in 0..cells { tab.press(key) }
    wait(1s)
    (cursor, frame) = (tab.bounding_box(css(".cursor")), tab.bounding_box(css(".frame")))
    expect frame.x < cursor.x + cursor.width / 2.0 < frame.x + frame.width
    expect frame.y < cursor.y + cursor.height / 2.0 < frame.y + frame.height
  }
}
