import test_tabs
import ./helpers { small_plan }
import ./page_helpers { drag_cells, open_lane, open_plan, open_street, saved_plan, text_of, totals }
import ./weather { Weather }

with test_tabs

test "a changed storm or thaw changes the hauling" {
  tab = open_lane()
  tab.type("Inches in Storm 2", "20")
  tab.press("enter")
  expect totals(tab) == "5 | $500 | 32 in"
  tab.type("Percent melted in Thaw 1", "100")
  tab.press("enter")
  expect totals(tab) == "2 | $200 | 32 in"
}

test "storms and thaws can be added and named" {
  tab = open_lane()
  tab.click("Add a storm")
  tab.type("Name of Storm 3", "Big one")
  tab.click("Add a thaw")
  expect text_of(tab, ".stage small") == "No snow | Storm 1 | Thaw 1 | Storm 2 | Big one | Thaw 2"
  expect text_of(tab, ".stage .amount") == "Start | 12 in | −50% | 12 in | 6 in | −25%"
  expect totals(tab) == "5 | $500 | 30 in"
}

test "removing the storm that's on show goes back a stage, and can be undone" {
  tab = open_lane()
  tab.click("Show Storm 2")
  tab.click("Remove Storm 2")
  expect tab.is_visible("Piles after “Thaw 1”")
  tab.click("Undo")
  expect totals(tab) == "2 | $200 | 24 in"
}

test "a thaw that's moved before the snow melts nothing" {
  tab = open_lane()
  tab.press_in("Move Thaw 1", "space")
  tab.press("up")
  tab.press("space")
  expect totals(tab) == "4 | $400 | 24 in"
}

test "a full winter says so" {
  tab = open_plan(small_plan(["o="], List.filled(49, Weather.storm(1))))
  tab.click("Add a storm")
  expect tab.is_disabled("Add a thaw")
  expect tab.is_visible("A winter holds up to 50 storms and thaws.")
}

test "each setting changes the forecast, at both of its ends" {
  tab = open_lane()
  for (setting, amount, hauling) in [
    ("Pile height", "12", "0 | $0"),
    ("Pile height", "1", "2 | $200"),
    ("Longest push", "10", "6 | $600"),
    ("Longest push", "300", "2 | $200"),
    ("Truck size", "40", "1 | $100"),
    ("Truck size", "1", "2 | $200"),
    ("Price of a truckload", "0", "2 | $0"),
    ("Price of a truckload", "1000", "2 | $2,000"),
  ] {
    tab.type(setting, amount)
    expect totals(tab) == "{hauling} | 24 in"
  }

  tab.reload()
  expect text_of(tab, "label b") == "1 ft | 300 ft | 1 yd³ | $1,000 | 0 ft"
}

test "a slider's drag is saved when it ends, as one step" {
  tab = open_lane()
  tab.point_at("Pile height", 8, 10)
  tab.pointer_down()
  for x in [100.0, 200.0, 500.0] { tab.point_at("Pile height", x, 10) }
  expect totals(tab) == "0 | $0 | 24 in"
  tab.pointer_up()
  expect saved_plan(tab).equipment.pile_feet == 12
  tab.click("Undo")
  expect tab.value("Pile height") == "1" and tab.is_disabled("Undo")
}

test "a slider takes the first press after a stroke" {
  tab = open_lane()
  tab.click("Building")
  drag_cells(tab, (9, 9), (10, 9))
  tab.click("Pile height")
  expect saved_plan(tab).equipment.pile_feet == 7
}

test "a shortcut during a slider's drag doesn't take the drag back" {
  tab = open_lane()
  tab.hover("Pile height")
  tab.pointer_down()
  tab.press(".")
  tab.pointer_up()
  expect saved_plan(tab).equipment.pile_feet == 7
}

test "a touch that's interrupted on a slider changes nothing" {
  tab = open_lane()
  tab.finger_down("Pile height", 8, 10)
  tab.finger_move("Pile height", 200, 10)
  expect totals(tab) == "0 | $0 | 24 in"
  tab.cancel_touch()
  expect totals(tab) == "2 | $200 | 24 in"
}

test "scrolling with a finger that lands on a slider changes nothing" {
  tab = open_lane()
  tab.finger_down("Pile height", 200, 10)
  tab.finger_move("Pile height", 200, -150)
  tab.finger_up()
  expect tab.value("Pile height") == "1" and saved_plan(tab).equipment.pile_feet == 1
}

test "after the keys remove a storm or a thaw, Tab goes on within the winter" {
  tab = open_plan(small_plan(["o="], List.filled(each(1, 3), Weather.storm(1))))
  tab.press_in("Remove Storm 1", "enter")
  tab.press("tab")
  expect tab.is_focused(
    if saved_plan(tab).winter.is_empty() { "Add a storm" } else { "Move Storm 1" }
  )
}

test "Undo keeps 200 steps, and each key press on a slider is one" {
  set_time_limit(5m)
  (tab, price) = (open_street(["o===="]), "Price of a truckload")
  tab.focus(price)
  for _ in 0..203 { tab.press("right") }
  expect tab.value(price) == "383"
  for _ in 0..199 { tab.press("ctrl+z") }
  expect tab.is_enabled("Undo")
  tab.press("ctrl+z")
  expect tab.value(price) == "183" and tab.is_disabled("Undo")
  tab.press("ctrl+shift+z")
  expect tab.value(price) == "184"
}
