// Undo's history, and what the page says of the last change.
import test_tabs
import ./page_helpers { open_lane, open_street, point_at_cell, text_of }

with test_tabs

test "a change says how many truckloads it saves or adds, until it's undone" {
  tab = open_lane()
  tab.click("Pile lawn")
  point_at_cell(tab, 5, 1)
  tab.pointer_down()
  expect text_of(tab, ".effect") == "Your last change saves 2 truckloads."
  tab.pointer_up()
  expect text_of(tab, ".effect") == "Your last change saves 2 truckloads."
  tab.click("Add a storm")
  expect text_of(tab, ".effect") == "Your last change adds 2 truckloads."
  tab.click("Undo")
  expect text_of(tab, ".effect") == "These totals are for the whole winter."
}

test "Undo keeps 200 steps, and each key press on a slider is one" {
  set_time_limit(5m)
  (tab, price) = (open_street(["o===="]), "Price of a truckload")
  tab.focus(price)
  for _ in 0..203 { tab.press("right") }
  expect tab.value(price) == "383"
  for _ in 0..199 { tab.press("ctrl+z") }
  expect tab.is_enabled("Undo")
  tab.press("ctrl+z")
  expect tab.value(price) == "183" and tab.is_disabled("Undo")
  tab.press("ctrl+shift+z")
  expect tab.value(price) == "184"
}
