// The list of storms and thaws.
import test_tabs
import ./helpers { small_plan }
import ./page_helpers { open_lane, open_plan, saved_plan, text_of, totals }
import ./weather { Weather }

with test_tabs

test "a changed storm or thaw changes the hauling" {
  tab = open_lane()
  tab.type("Inches in Storm 2", "20")
  tab.press("enter")
  expect totals(tab) == "5 | $500 | 32 in"
  tab.type("Percent melted in Thaw 1", "100")
  tab.press("enter")
  expect totals(tab) == "2 | $200 | 32 in"
}

test "storms and thaws can be added and named" {
  tab = open_lane()
  tab.click("Add a storm")
  tab.type("Name of Storm 3", "Big one")
  tab.click("Add a thaw")
  expect text_of(tab, ".stage small") == "No snow | Storm 1 | Thaw 1 | Storm 2 | Big one | Thaw 2"
  expect text_of(tab, ".stage .amount") == "Start | 12 in | −50% | 12 in | 6 in | −25%"
  expect totals(tab) == "5 | $500 | 30 in"
}

test "removing the storm that's on show goes back a stage, and can be undone" {
  tab = open_lane()
  tab.click("Show Storm 2")
  tab.click("Remove Storm 2")
  expect tab.is_visible("Piles after “Thaw 1”")
  tab.click("Undo")
  expect totals(tab) == "2 | $200 | 24 in"
}

test "a thaw that's moved before the snow melts nothing" {
  tab = open_lane()
  tab.press_in("Move Thaw 1", "space")
  tab.press("up")
  tab.press("space")
  expect totals(tab) == "4 | $400 | 24 in"
}

test "a full winter says so" {
  tab = open_plan(small_plan(["o="], List.filled(49, Weather.storm(1))))
  tab.click("Add a storm")
  expect tab.is_disabled("Add a thaw")
  expect tab.is_visible("A winter holds up to 50 storms and thaws.")
}

test "after the keys remove a storm or a thaw, Tab goes on within the winter" {
  tab = open_plan(small_plan(["o="], List.filled(each(1, 3), Weather.storm(1))))
  tab.press_in("Remove Storm 1", "enter")
  tab.press("tab")
  expect tab.is_focused(
    if saved_plan(tab).winter.is_empty() { "Add a storm" } else { "Move Storm 1" }
  )
}
