// Typing in a field: what's kept, what's refused, and when. How it pairs with the other kinds of
// edit is in unfinished_page.tests.
import random
import test_tabs { BrowserTab, css, open_tab, wait }
import ./edit_helpers { changes_by, expect_shown }
import ./example
import ./page_helpers {
  Hand, drag_cells, lane, map, open_lane, open_on_touch_screen, open_plan, path_of, save_elsewhere,
  saved_plan, text_of, totals,
}
import ./plan { Plan }

with test_tabs

const blizzard = "Inches in Blizzard"

fn message(tab: BrowserTab) -> Text { text_of(tab, "#notices p") }

// Drags the example's Pile height from 6 ft to 8.
fn raise_piles(tab: BrowserTab, hand: Hand) {
  foot = tab.bounding_box("Pile height").width / 11.0
  hand.drag(tab, "Pile height", (5.0 * foot, 10), (7.0 * foot, 10))
  expect tab.value("Pile height") == "8"
}

fn move_blizzard_first(tab: BrowserTab, hand: Hand) {
  hand.drag(tab, "Move Blizzard", (16, 16), (16, -290))
  wait(1s)
  expect saved_plan(tab).winter[0].name == "Blizzard"
}

fn expect_blizzard_refused(tab: BrowserTab, reason: Str) {
  expect tab.value(blizzard) == "12"
  expect message(tab).starts_with("{blizzard}: ") and message(tab).contains(reason)
}

test "a depth that's still being typed isn't lost to a stroke" {
  tab = open_lane()
  tab.click("Building")
  tab.type("Inches in Storm 2", "20")
  drag_cells(tab, (9, 9), (10, 9))
  expect totals(tab) == "5 | $500 | 32 in"
  expect path_of(tab, ".building") == "M90 90h20v10h-20z"
}

test "a depth that's still being typed isn't lost to a reload" {
  tab = open_lane()
  tab.type("Inches in Storm 2", "20")
  tab.reload()
  expect totals(tab) == "5 | $500 | 32 in"
}

fn type_blizzard(tab: BrowserTab) {
  tab.tap(blizzard)
  tab.type(blizzard, "30")
}

test "a typed depth counts before a finger moves a slider" {
  tab = open_on_touch_screen(each(390, 1280))
  type_blizzard(tab)
  raise_piles(tab, :finger)
  expect totals(tab) == "11 | $1,980 | 67 in"
  expect text_of(tab, ".effect") == "Your last change saves 16 truckloads."
  tab.tap("Undo")
  expect tab.value("Pile height") == "6" and totals(tab) == "27 | $4,860 | 67 in"
  tab.tap("Undo")
  expect totals(tab) == "5 | $900 | 49 in"
}

test "a typed depth counts before a finger paints" {
  tab = open_on_touch_screen(each(390, 1280))
  tab.tap("Eraser")
  type_blizzard(tab)
  Hand.finger.drag(tab, map, (165, 195), (225, 195))
  expect totals(tab) == "51 | $9,180 | 67 in"
  expect text_of(tab, ".effect") == "Your last change adds 24 truckloads."
  tab.tap("Undo")
  expect saved_plan(tab).map == example.alder_court().map
  expect totals(tab) == "27 | $4,860 | 67 in"
}

test "a typed depth counts before a finger moves its storm" {
  tab = open_on_touch_screen(each(390, 1280))
  type_blizzard(tab)
  move_blizzard_first(tab, :finger)
  expect totals(tab).ends_with("| 67 in")
  tab.tap("Undo")
  var expected = example.alder_court()
  expected.winter[6].weather = :storm(30)
  expect saved_plan(tab) == expected
}

test "a finger can scroll the page in the middle of typing" {
  tab = open_on_touch_screen(each(390, 1280))
  type_blizzard(tab)
  Hand.finger.drag(tab, css("h2", text: "The winter"), (20, 10), (20, 150))
  expect tab.is_focused(blizzard) and tab.is_disabled("Undo")
}

test "an impossible depth is refused" {
  tab = open_lane()
  tab.type("Inches in Storm 2", each("0", "61", "-3", "2.5", ""))
  tab.click("Show Thaw 1")
  expect totals(tab) == "2 | $200 | 24 in"
  expect tab.value("Inches in Storm 2") == "12"
}

test "a whole depth with a decimal point is refused" {
  tab = open_tab("/")
  tab.type(blizzard, "18.0")
  tab.press("tab")
  expect_blizzard_refused(tab, "This isn't valid.")
  expect totals(tab) == "5 | $900 | 49 in" and tab.is_disabled("Undo")
}

test "a message of two lines has room above and below its text" {
  tab = open_lane()
  tab.type("Inches in Storm 2", "2.5")
  tab.press("enter")
  (box, text) = (tab.bounding_box(css("#notices")), tab.bounding_box(css("#notices p")))
  expect text.y - box.y >= 8.0 and (box.y + box.height) - (text.y + text.height) >= 8.0
}

fn correct_to_18(tab: BrowserTab, refused: Str) {
  tab.type(blizzard, refused)
  tab.press("enter")
  expect message(tab).starts_with(blizzard) and tab.value(blizzard) == refused
  tab.type(blizzard, "18")
}

test "a corrected depth counts before a slider is dragged" {
  (tab, hand) = (open_on_touch_screen(each(390, 1280)), each(Hand.all))
  correct_to_18(tab, "18.5")
  raise_piles(tab, hand)
  expect tab.value(blizzard) == "18" and message(tab) == "" and totals(tab) == "5 | $900 | 55 in"
  hand.press(tab, "Undo")
  expect tab.value("Pile height") == "6" and totals(tab) == "10 | $1,800 | 55 in"
  hand.press(tab, "Undo")
  expect totals(tab) == "5 | $900 | 49 in" and tab.is_disabled("Undo")
}

test "a corrected depth counts before its storm is dragged" {
  tab = open_on_touch_screen(1280)
  correct_to_18(tab, "18.5")
  move_blizzard_first(tab, each(Hand.all))
  expect tab.value(blizzard) == "18" and message(tab) == "" and totals(tab).ends_with("| 55 in")
}

test "a corrected depth counts before a finger paints" {
  tab = open_on_touch_screen(each(390, 1280))
  tab.tap("Eraser")
  correct_to_18(tab, "61")
  Hand.finger.drag(tab, map, (165, 195), (225, 195))
  expect message(tab) == "" and totals(tab) == "29 | $5,220 | 55 in"
}

test "a corrected depth outlasts a reload" {
  tab = open_on_touch_screen(1280)
  correct_to_18(tab, "18.5")
  tab.reload()
  expect tab.value(blizzard) == "18" and totals(tab) == "10 | $1,800 | 55 in"
}

test "a slider's drag puts a refused depth back and says why, each time" {
  (tab, hand) = (open_on_touch_screen(each(390, 1280)), each(Hand.all))
  tab.type(blizzard, "18.5")
  raise_piles(tab, hand)
  expect_blizzard_refused(tab, "18 and 19")
  expect totals(tab) == "3 | $540 | 49 in"
  hand.press(tab, "Undo")
  expect tab.value("Pile height") == "6" and totals(tab) == "5 | $900 | 49 in"
  expect tab.is_disabled("Undo")
  hand.press(tab, "Dismiss")
  hand.press(tab, "Add a thaw")
  expect message(tab) == ""
  tab.type(blizzard, "18.5")
  raise_piles(tab, hand)
  expect_blizzard_refused(tab, "18 and 19")
}

test "a refused thaw goes back with a message, and an emptied one with none" {
  (tab, thaw) = (open_on_touch_screen(1280), "Percent melted in January thaw")
  typed = each("150", "")
  tab.type(thaw, typed)
  raise_piles(tab, each(Hand.all))
  expect tab.value(thaw) == "30" and totals(tab) == "3 | $540 | 49 in"
  expect if typed == "" { message(tab) == "" } else { message(tab).starts_with("{thaw}: ") }
}

test "a storm whose depth is refused is still dragged" {
  (tab, hand) = (open_on_touch_screen(1280), each(Hand.all))
  tab.type(blizzard, "0")
  move_blizzard_first(tab, hand)
  expect_blizzard_refused(tab, "equal to 1.")
  expect totals(tab).ends_with("| 49 in")
  hand.press(tab, "Undo")
  expect saved_plan(tab) == example.alder_court() and tab.is_disabled("Undo")
}

test "a finger's stroke puts a refused depth back, and goes ahead" {
  tab = open_on_touch_screen(each(390, 1280))
  tab.tap("Eraser")
  tab.type(blizzard, "61")
  Hand.finger.drag(tab, map, (165, 195), (225, 195))
  expect_blizzard_refused(tab, "60")
  expect totals(tab) == "23 | $4,140 | 49 in"
}

test "a tap or a pinch with Look puts a refused depth back at once, and is no step to undo" {
  tab = open_on_touch_screen(390)
  tab.type(blizzard, "61")
  tab.finger_down(map, 195, 195)
  expect_blizzard_refused(tab, "60")
  is_pinch = each(false, true)
  if is_pinch {
    tab.finger_down(map, 255, 195, finger: 2)
    tab.finger_move(map, 305, 195, finger: 2)
    tab.finger_up(finger: 2)
  }

  tab.finger_up()
  expect_blizzard_refused(tab, "60")
  expect tab.is_disabled("Undo")
}

test "a finger that scrolls from a heading leaves a half-typed depth alone" {
  tab = open_on_touch_screen(each(390, 1280))
  tab.type(blizzard, "18.5")
  Hand.finger.drag(tab, css("h2", text: "The winter"), (20, 10), (20, 150))
  expect tab.is_focused(blizzard) and tab.value(blizzard) == "18.5" and message(tab) == ""
}

test "leaving a depth doesn't hide what the last change did" {
  tab = open_on_touch_screen(1280)
  tab.type(blizzard, "18")
  if each(false, true) {
    tab.press("enter")
    if each(false, true) { tab.type(blizzard, "18.5") }
  }

  Hand.finger.drag(tab, map, (195, 195), (195, 195))
  expect text_of(tab, ".effect") == "Your last change adds 5 truckloads."
}

test "leaving a depth that's untouched or refused doesn't undo a save that this tab slept through" {
  tab = open_on_touch_screen(1280)
  tab.tap(blizzard)
  if each(false, true) { tab.type(blizzard, "18.5") }
  var other = example.alder_court()
  other.winter[6].weather = :storm(30)
  save_elsewhere(tab, other, is_heard: false)
  tab.reload()
  expect saved_plan(tab) == other
}

test "a message that comes up under a finger isn't dismissed by that tap, but by the next press" {
  tab = open_on_touch_screen(390)
  tab.resize(390, 480)
  tab.tap(each("Look", "Eraser"))
  tab.type(blizzard, "18.5")
  tab.press("tab")
  dismiss = tab.bounding_box("Dismiss")
  tab.tap("Dismiss")
  tab.type(blizzard, "18.5")
  tab.scroll_by(css("html"), 0, -5000)
  frame = tab.bounding_box(css(".frame"))
  expect frame.overlaps(dismiss)
  spot = (dismiss.x + 20.0 - frame.x, dismiss.y + 10.0 - frame.y)
  Hand.finger.drag(tab, css(".frame"), spot, spot)
  expect_blizzard_refused(tab, "18 and 19")
  if each(false, true) { tab.press_in("Dismiss", "enter") } else { tab.tap("Dismiss") }
  expect message(tab) == ""
}

// What's typed in a depth or a percentage. `first_value` is the one that the plan began with.
type Entry = nothing | good | first_value | refused | empty

// Each is refused by both kinds of field, with a message that has these words.
const refusals: List<(Text, Text)> = [
  ("18.5", "18 and 19"),
  ("2.25", "2 and 3"),
  ("0", "greater than or equal to 1"),
  ("-3", "greater than or equal to 1"),
  ("101", "less than or equal to"),
  ("1,5", "You typed 1,5"),
  ("1e", "enter a number"),
]

// A field, and what the page has to show once it has been left.
data Outcome {
  field: Text,
  amount: Int,
  complaint: Text? = none,
  plans: List<Plan> = [lane],  // The plan after each step that can be undone, oldest first.
}

// Makes the entries in the lane's first depth or its percentage, with Enter only between them.
fn type_entries(entries: [Entry], tab: BrowserTab, edit dice: random.Rng) -> Outcome {
  is_thaw = dice.below(2) == 1
  (field, first, most) = if is_thaw {
    ("Percent melted in Thaw 1", 50, 100)
  } else {
    ("Inches in Storm 1", 12, 60)
  }

  var outcome = Outcome { field, amount: first }, plan = lane
  tab.focus(field)
  for turn, entry in entries {
    if entry == :nothing { continue }
    (refused, reason) = refusals[dice.below(refusals.size)]
    if entry == :good { outcome.amount = 1 + dice.below(most) }
    if entry == :first_value { outcome.amount = first }
    outcome.complaint = if entry == :refused { reason } else { none }
    tab.type(field, match entry {
      :refused => refused
      :empty => ""
      else => "{outcome.amount}"
    })

    if turn < entries.size - 1 { tab.press("enter") }
    plan.winter[Int(is_thaw)].weather = if is_thaw {
      :thaw(outcome.amount)
    } else {
      :storm(outcome.amount)
    }

    if outcome.plans.last() != plan { outcome.plans.push(plan) }
  }

  outcome
}

fn Outcome.plan(self) -> Plan { @plans[@plans.size - 1] }

// Each run tries every pair of entries, with the field and the numbers drawn at random.
const pairs_of_entries: List<[Entry; 2]> =
  [Entry.nothing, :good, :refused].flat_map(earlier => Entry.all.map(last => [earlier, last]))

test "however a field is left, it shows the forecast's value, and only a refusal brings a message" {
  set_time_limit(10m)
  hand = each(Hand.all)
  changes = changes_by(hand)
  kind = each(0..changes.size)
  var dice = random.new(Int(hand) * changes.size + kind)
  tab = open_plan(lane)
  tab.resize(1280, 1600)
  hand.press(tab, "Building")
  for entries in pairs_of_entries {
    outcome = type_entries(entries, tab, edit dice)
    var expected = outcome.plan()
    changes[kind].make(tab, edit expected)
    expect_shown(tab, expected)
    expect tab.value(outcome.field) == "{outcome.amount}"
    if outcome.complaint is some(reason) {
      message = text_of(tab, "#notices")
      expect message.starts_with("{outcome.field}: ") and message.contains(reason)
      hand.press(tab, "Dismiss")
    }

    for plan in reverse outcome.plans {
      expect text_of(tab, "#notices") == ""
      hand.press(tab, "Undo")
      expect saved_plan(tab) == plan
    }

    expect tab.is_disabled("Undo")
  }
}

test "the last good value in a field outlasts the page, whatever else was typed there" {
  set_time_limit(5m)
  var dice = random.new(0)
  is_closed = each(false, true)
  var tab = open_plan(lane)
  for entries in pairs_of_entries {
    outcome = type_entries(entries, tab, edit dice)
    if is_closed {
      tab.close()
      tab = open_tab("/")
    } else {
      tab.reload()
    }

    expect_shown(tab, outcome.plan())
    expect tab.value(outcome.field) == "{outcome.amount}"
    save_elsewhere(tab, lane)
  }
}
