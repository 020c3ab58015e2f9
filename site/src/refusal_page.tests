// Depths and thaws that the page refuses, in the example.
import test_tabs { BrowserTab, css, open_tab, wait }
import ./example
import ./page_helpers {
  Hand, map, open_on_touch_screen, raise_piles, save_elsewhere, saved_plan, text_of, totals,
}

with test_tabs

const blizzard = "Inches in Blizzard"

fn message(tab: BrowserTab) -> Text { text_of(tab, "#notices p") }

fn move_blizzard_first(tab: BrowserTab, hand: Hand) {
  hand.drag(tab, "Move Blizzard", (16, 16), (16, -290))
  wait(1s)
  expect saved_plan(tab).winter[0].name == "Blizzard"
}

fn correct_to_18(tab: BrowserTab, refused: Str) {
  tab.type(blizzard, refused)
  tab.press("enter")
  expect message(tab).starts_with(blizzard) and tab.value(blizzard) == refused
  tab.type(blizzard, "18")
}

test "a corrected depth counts before a slider is dragged" {
  (tab, hand) = (open_on_touch_screen(each(390, 1280)), each(Hand.all))
  correct_to_18(tab, "18.5")
  raise_piles(tab, hand)
  expect tab.value(blizzard) == "18" and message(tab) == "" and totals(tab) == "5 | $900 | 55 in"
  hand.press(tab, "Undo")
  expect tab.value("Pile height") == "6" and totals(tab) == "10 | $1,800 | 55 in"
  hand.press(tab, "Undo")
  expect totals(tab) == "5 | $900 | 49 in" and tab.is_disabled("Undo")
}

test "a corrected depth counts before its storm is dragged" {
  tab = open_on_touch_screen(1280)
  correct_to_18(tab, "18.5")
  move_blizzard_first(tab, each(Hand.all))
  expect tab.value(blizzard) == "18" and message(tab) == "" and totals(tab).ends_with("| 55 in")
}

test "a corrected depth counts before a finger paints" {
  tab = open_on_touch_screen(each(390, 1280))
  tab.tap("Eraser")
  correct_to_18(tab, "61")
  Hand.finger.drag(tab, map, (165, 195), (225, 195))
  expect message(tab) == "" and totals(tab) == "29 | $5,220 | 55 in"
}

test "a corrected depth outlasts a reload" {
  tab = open_on_touch_screen(1280)
  correct_to_18(tab, "18.5")
  tab.reload()
  expect tab.value(blizzard) == "18" and totals(tab) == "10 | $1,800 | 55 in"
}

fn expect_blizzard_refused(tab: BrowserTab, reason: Str) {
  expect tab.value(blizzard) == "12"
  expect message(tab).starts_with("{blizzard}: ") and message(tab).contains(reason)
}

test "a whole depth with a decimal point is refused" {
  tab = open_tab("/")
  tab.type(blizzard, "18.0")
  tab.press("tab")
  expect_blizzard_refused(tab, "This isn't valid.")
  expect totals(tab) == "5 | $900 | 49 in" and tab.is_disabled("Undo")
}

test "a slider's drag puts a refused depth back and says why, each time" {
  (tab, hand) = (open_on_touch_screen(each(390, 1280)), each(Hand.all))
  tab.type(blizzard, "18.5")
  raise_piles(tab, hand)
  expect_blizzard_refused(tab, "18 and 19")
  expect totals(tab) == "3 | $540 | 49 in"
  hand.press(tab, "Undo")
  expect tab.value("Pile height") == "6" and totals(tab) == "5 | $900 | 49 in"
  expect tab.is_disabled("Undo")
  hand.press(tab, "Dismiss")
  hand.press(tab, "Add a thaw")
  expect message(tab) == ""
  tab.type(blizzard, "18.5")
  raise_piles(tab, hand)
  expect_blizzard_refused(tab, "18 and 19")
}

test "a refused thaw goes back with a message, and an emptied one with none" {
  (tab, thaw) = (open_on_touch_screen(1280), "Percent melted in January thaw")
  typed = each("150", "")
  tab.type(thaw, typed)
  raise_piles(tab, each(Hand.all))
  expect tab.value(thaw) == "30" and totals(tab) == "3 | $540 | 49 in"
  expect if typed == "" { message(tab) == "" } else { message(tab).starts_with("{thaw}: ") }
}

test "a storm whose depth is refused is still dragged" {
  (tab, hand) = (open_on_touch_screen(1280), each(Hand.all))
  tab.type(blizzard, "0")
  move_blizzard_first(tab, hand)
  expect_blizzard_refused(tab, "equal to 1.")
  expect totals(tab).ends_with("| 49 in")
  hand.press(tab, "Undo")
  expect saved_plan(tab) == example.alder_court() and tab.is_disabled("Undo")
}

test "a finger's stroke puts a refused depth back, and goes ahead" {
  tab = open_on_touch_screen(each(390, 1280))
  tab.tap("Eraser")
  tab.type(blizzard, "61")
  Hand.finger.drag(tab, map, (165, 195), (225, 195))
  expect_blizzard_refused(tab, "60")
  expect totals(tab) == "23 | $4,140 | 49 in"
}

test "a tap or a pinch with Look puts a refused depth back at once, and is no step to undo" {
  tab = open_on_touch_screen(390)
  tab.type(blizzard, "61")
  tab.finger_down(map, 195, 195)
  expect_blizzard_refused(tab, "60")
  is_pinch = each(false, true)
  if is_pinch {
    tab.finger_down(map, 255, 195, finger: 2)
    tab.finger_move(map, 305, 195, finger: 2)
    tab.finger_up(finger: 2)
  }

  tab.finger_up()
  expect_blizzard_refused(tab, "60")
  expect tab.is_disabled("Undo")
}

test "a finger that scrolls from a heading leaves a half-typed depth alone" {
  tab = open_on_touch_screen(each(390, 1280))
  tab.type(blizzard, "18.5")
  Hand.finger.drag(tab, css("h2", text: "The winter"), (20, 10), (20, 150))
  expect tab.is_focused(blizzard) and tab.value(blizzard) == "18.5" and message(tab) == ""
}

test "leaving a depth doesn't hide what the last change did" {
  tab = open_on_touch_screen(1280)
  tab.type(blizzard, "18")
  if each(false, true) {
    tab.press("enter")
    if each(false, true) { tab.type(blizzard, "18.5") }
  }

  Hand.finger.drag(tab, map, (195, 195), (195, 195))
  expect text_of(tab, ".effect") == "Your last change adds 5 truckloads."
}

test "leaving a depth that's untouched or refused doesn't undo a save that this tab slept through" {
  tab = open_on_touch_screen(1280)
  tab.tap(blizzard)
  if each(false, true) { tab.type(blizzard, "18.5") }
  var other = example.alder_court()
  other.winter[6].weather = :storm(30)
  save_elsewhere(tab, other, is_heard: false)
  tab.reload()
  expect saved_plan(tab) == other
}

test "a message that comes up under a finger isn't dismissed by that tap, but by the next press" {
  tab = open_on_touch_screen(390)
  tab.resize(390, 480)
  tab.tap(each("Look", "Eraser"))
  tab.type(blizzard, "18.5")
  tab.press("tab")
  dismiss = tab.bounding_box("Dismiss")
  tab.tap("Dismiss")
  tab.type(blizzard, "18.5")
  tab.scroll_by(css("html"), 0, -5000)
  frame = tab.bounding_box(css(".frame"))
  expect frame.overlaps(dismiss)
  spot = (dismiss.x + 20.0 - frame.x, dismiss.y + 10.0 - frame.y)
  Hand.finger.drag(tab, css(".frame"), spot, spot)
  expect_blizzard_refused(tab, "18 and 19")
  if each(false, true) { tab.press_in("Dismiss", "enter") } else { tab.tap("Dismiss") }
  expect message(tab) == ""
}
