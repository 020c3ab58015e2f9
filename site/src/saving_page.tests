// Keeping the plan in the browser, and sharing it between tabs.
import json
import test_tabs { open_blank_tab, open_tab }
import ./helpers { drawn, small_plan }
import ./page_helpers {
  drag_cells, open_lane, path_of, point_at_cell, save_elsewhere, saved_plan, text_of,
}

with test_tabs

// A test can't kill its browser, but :unsent is the one area that outlasts that.
test "the plan is saved where a crash can't take it" {
  tab = open_tab("/")
  tab.click("Add a storm")
  expect tab.stored(:unsent, "plan") is not none
}

test "the browser asks before it closes a plan that couldn't be saved" {
  tab = open_lane()
  tab.click("Add a storm")
  tab.reload()
  expect tab.browser_messages() == []
  tab.set_storage_full(true)
  tab.click("Add a storm")
  tab.hide()
  tab.show()
  expect tab.is_visible("Show Storm 4")
  tab.reload()
  expect tab.browser_messages() == ["Leave site?"]
}

test "a plan that an earlier version saved is carried on" {
  tab = open_blank_tab()
  tab.store(:local, "plan", json.encode(small_plan(["o="], [:storm(3)])))
  tab.visit("/")
  tab.set_storage_full(each(false, true))
  tab.click("Add a storm")
  tab.set_storage_full(false)
  tab.click("Add a thaw")
  tab.reload()
  expect text_of(tab, ".stage .amount") == "Start | 3 in | 6 in | −25%"
  expect tab.browser_messages() == []
}

test "painting goes on when the browser can't save" {
  tab = open_lane()
  tab.set_storage_full(true)
  tab.click("Building")
  drag_cells(tab, (0, 1), (0, 1))
  drag_cells(tab, (1, 1), (1, 1))
  expect path_of(tab, ".building") == "M0 10h20v10h-20z"
}

test "two tabs keep each other's strokes, even in the middle of one" {
  first = open_lane()
  second = open_tab("/")
  first.click("Building")
  point_at_cell(first, 0, 1)
  first.pointer_down()
  second.click("Pavement")
  drag_cells(second, (2, 1), (2, 1))
  first.pointer_up()
  expect saved_plan(first).map == drawn(["o====oo", "#.="])
  expect second.is_disabled("Undo")
}

test "a tab that missed another's save asks before it replaces that" {
  tab = open_tab("/")
  theirs = small_plan(["o=#"], [:storm(3)])
  save_elsewhere(tab, theirs, is_heard: false)
  tab.click("Plan")
  tab.click("Start a blank map")
  expect saved_plan(tab).name == theirs.name
  tab.click("Replace")
  expect saved_plan(tab).winter == theirs.winter
}

test "each command does the same, whether or not the tab heard of another's save" {
  set_time_limit(5m)
  commands: List<List<Text>> = [
    ["Undo"],
    ["Redo"],
    ["Add a thaw"],
    ["Plan", "Save as a file"],
    ["Plan", "Start a blank map", "Replace"],
    ["Plan", "Load the example", "Cancel"],
  ]
  clicks = each(commands)
  outcomes = [true, false].map(is_heard => {
    tab = open_tab("/", browser: "heard: {is_heard}")

    // This leaves the example, with a step to undo and one to redo.
    for step in ["Add a storm", "Remove Storm 7", "Add a storm", "Undo"] { tab.click(step) }
    save_elsewhere(tab, small_plan(["o=#"], [:storm(3)]), is_heard: is_heard)
    for target in clicks {
      if tab.is_enabled(target) { tab.click(target) }
    }

    (text_of(tab, ".totals"), saved_plan(tab), tab.downloads())
  })

  expect outcomes[1] == outcomes[0]
}

test "a tab that wakes shows the latest plan, so that an old one isn't printed" {
  tab = open_tab("/")
  tab.click("Contractor’s map")
  tab.hide()
  save_elsewhere(tab, small_plan(["o=#"], [:storm(3)]), is_heard: false)
  tab.show()
  expect text_of(tab, ".sheet h2") == "Test Lane: where the snow goes"
}
