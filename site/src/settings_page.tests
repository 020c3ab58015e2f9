// The contract's sliders.
import test_tabs
import ./page_helpers { drag_cells, open_lane, saved_plan, text_of, totals }

with test_tabs

test "each setting changes the forecast, at both of its ends" {
  tab = open_lane()
  for (setting, amount, hauling) in [
    ("Pile height", "12", "0 | $0"),
    ("Pile height", "1", "2 | $200"),
    ("Longest push", "10", "6 | $600"),
    ("Longest push", "300", "2 | $200"),
    ("Truck size", "40", "1 | $100"),
    ("Truck size", "1", "2 | $200"),
    ("Price of a truckload", "0", "2 | $0"),
    ("Price of a truckload", "1000", "2 | $2,000"),
  ] {
    tab.type(setting, amount)
    expect totals(tab) == "{hauling} | 24 in"
  }

  tab.reload()
  expect text_of(tab, "label b") == "1 ft | 300 ft | 1 yd³ | $1,000 | 0 ft"
}

test "a slider's drag is saved when it ends, as one step" {
  tab = open_lane()
  tab.point_at("Pile height", 8, 10)
  tab.pointer_down()
  for x in [100.0, 200.0, 500.0] { tab.point_at("Pile height", x, 10) }
  expect totals(tab) == "0 | $0 | 24 in"
  tab.pointer_up()
  expect saved_plan(tab).equipment.pile_feet == 12
  tab.click("Undo")
  expect tab.value("Pile height") == "1" and tab.is_disabled("Undo")
}

test "a slider takes the first press after a stroke" {
  tab = open_lane()
  tab.click("Building")
  drag_cells(tab, (9, 9), (10, 9))
  tab.click("Pile height")
  expect saved_plan(tab).equipment.pile_feet == 7
}

test "a shortcut during a slider's drag doesn't take the drag back" {
  tab = open_lane()
  tab.hover("Pile height")
  tab.pointer_down()
  tab.press(".")
  tab.pointer_up()
  expect saved_plan(tab).equipment.pile_feet == 7
}

test "a touch that's interrupted on a slider changes nothing" {
  tab = open_lane()
  tab.finger_down("Pile height", 8, 10)
  tab.finger_move("Pile height", 200, 10)
  expect totals(tab) == "0 | $0 | 24 in"
  tab.cancel_touch()
  expect totals(tab) == "2 | $200 | 24 in"
}

test "scrolling with a finger that lands on a slider changes nothing" {
  tab = open_lane()
  tab.finger_down("Pile height", 200, 10)
  tab.finger_move("Pile height", 200, -150)
  tab.finger_up()
  expect tab.value("Pile height") == "1" and saved_plan(tab).equipment.pile_feet == 1
}
