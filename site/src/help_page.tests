// The help that the ⓘ button opens.
import test_tabs { open_tab, role }
import ./page_helpers { open_lane }

with test_tabs

test "the help lists the shortcuts" {
  tab = open_lane()
  tab.click("How it works")
  expect tab.has_text(role(:dialog), "Paint freehand")
  tab.press("escape")
  expect not tab.is_visible(role(:dialog))
}

test "the help says how far a push is measured, and what to paint" {
  tab = open_tab("/")
  tab.click("How it works")
  expect tab.has_text(role(:dialog), "push ends at the pile’s edge, and the whole pile counts")
  expect tab.has_text(role(:dialog), "paint only lawn that the machines can reach")
}

test "the help describes Send to" {
  tab = open_tab("/")
  tab.click("How it works")
  expect tab.has_text(role(:dialog), "choose Send to, pick a pile or “The trucks”")
}

test "the help tells of pushing past the curb" {
  tab = open_tab("/")
  tab.click("How it works")
  expect tab.has_text(role(:dialog), "set “Push past the curb” in the contract")
}
