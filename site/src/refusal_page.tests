// Depths and thaws that the page refuses, in the example.
import test_tabs { BrowserTab, css, wait }
import ./page_helpers { Hand, open_on_touch_screen, saved_plan, text_of }

with test_tabs

const map = "Neighborhood map"
const blizzard = "Inches in Blizzard"

fn totals(tab: BrowserTab) -> Text { text_of(tab, ".totals dd") }

fn message(tab: BrowserTab) -> Text { text_of(tab, "#notices p") }

// Drags Pile height from 6 ft to 8.
fn raise_piles(tab: BrowserTab, hand: Hand) {
  foot = tab.bounding_box("Pile height").width / 11.0
  hand.drag(tab, "Pile height", (5.0 * foot, 10), (7.0 * foot, 10))
  expect tab.value("Pile height") == "8"
}

fn move_blizzard_first(tab: BrowserTab, hand: Hand) {
  hand.drag(tab, "Move Blizzard", (16, 16), (16, -290))
  wait(1s)
  expect saved_plan(tab).winter[0].name == "Blizzard"
}

fn correct_to_18(tab: BrowserTab, refused: Str) {
  tab.type(blizzard, refused)
  tab.press("enter")
  expect message(tab).starts_with(blizzard) and tab.value(blizzard) == refused
  tab.type(blizzard, "18")
}

test "a corrected depth counts before a slider is dragged" {
  (tab, hand) = (open_on_touch_screen(each(390, 1280)), each(Hand.all))
  correct_to_18(tab, "18.5")
  raise_piles(tab, hand)
  expect tab.value(blizzard) == "18" and message(tab) == "" and totals(tab) == "5 | $900 | 55 in"
  hand.press(tab, "Undo")
  expect tab.value("Pile height") == "6" and totals(tab) == "10 | $1,800 | 55 in"
  hand.press(tab, "Undo")
  expect totals(tab) == "5 | $900 | 49 in" and tab.is_disabled("Undo")
}

test "a corrected depth counts before its storm is dragged" {
  tab = open_on_touch_screen(1280)
  correct_to_18(tab, "18.5")
  move_blizzard_first(tab, each(Hand.all))
  expect tab.value(blizzard) == "18" and message(tab) == "" and totals(tab).ends_with("| 55 in")
}

test "a corrected depth counts before a finger paints" {
  tab = open_on_touch_screen(each(390, 1280))
  tab.tap("Eraser")
  correct_to_18(tab, "61")
  Hand.finger.drag(tab, map, (165, 195), (225, 195))
  expect message(tab) == "" and totals(tab) == "29 | $5,220 | 55 in"
}

test "a corrected depth outlasts a reload" {
  tab = open_on_touch_screen(1280)
  correct_to_18(tab, "18.5")
  tab.reload()
  expect tab.value(blizzard) == "18" and totals(tab) == "10 | $1,800 | 55 in"
}
