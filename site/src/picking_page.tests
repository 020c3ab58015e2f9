import test_tabs
import ./helpers { sent }
import ./page_helpers { drag_cells, loads, open_street, paint, saved_plan }

with test_tabs

test "a pile that's shown as picked stays picked, whether or not it was clicked" {
  tab = open_street([".....oo", "o======"])
  tab.click("Send to")
  if each(false, true) { tab.click("Pile A") }
  drag_cells(tab, (1, 1), (1, 1))
  paint(tab, "Pile lawn", (2, 0), (2, 0))
  tab.click("Send to")
  expect tab.is_checked("Pile B")
  drag_cells(tab, (2, 1), (2, 1))
  expect saved_plan(tab).assignments == sent(["", ".BB"]) and loads(tab) == "10 50 0"
}
