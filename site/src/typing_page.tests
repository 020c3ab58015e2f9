// Leaves each kind of edit unfinished, and goes on to each kind of change, by mouse and by finger.
import random
import test_tabs { BrowserTab, css, open_tab, wait }
import ./forecast { Forecast }
import ./grid { cell_at }
import ./helpers { small_plan }
import ./page_helpers {
  Hand, map, open_plan, point_at_cell, save_elsewhere, saved_plan, text_of, totals,
}
import ./plan { Plan }

with test_tabs

type Unfinished = title | name | depth | percent | key_stroke
type Change = stroke | slider_drag | slider_tap | reordering | new_storm | removal

// Each of these two acts on the page, and by hand on `expected`.
fn begin(kind: Unfinished, turn: Int, tab: BrowserTab, edit expected: Plan) {
  match kind {
    :title => {
      tab.type("Neighborhood", "Lane {turn}")
      expected.name = "Lane {turn}"
    }
    :name => {
      tab.type(css(".events li:first-child input:not([type=number])"), "Squall {turn}")
      expected.winter[0].name = "Squall {turn}"
    }
    :depth => {
      tab.type(css(".events li:first-child [type=number]"), "{30 + turn}")
      expected.winter[0].weather = :storm(30 + turn)
    }
    :percent => {
      tab.type("Percent melted in Thaw 1", "{90 + turn}")
      expected.set_weather(2, :thaw(90 + turn))
    }
    :key_stroke => {
      point_at_cell(tab, turn, 10)
      tab.press_in(map, "space")
      expected.map.squares[cell_at(turn, 10)].ground = :building
    }
  }
}

fn make(kind: Change, hand: Hand, tab: BrowserTab, edit expected: Plan) {
  match kind {
    :stroke => {
      hand.drag(tab, map, (5, 205), (15, 205))
      for column in 0..2 { expected.map.squares[cell_at(column, 20)].ground = :building }
    }
    :slider_drag => {
      hand.drag(tab, "Pile height", (8, 10), (tab.bounding_box("Pile height").width, 10))
      expected.equipment.pile_feet = 12
    }
    :slider_tap => {
      hand.drag(tab, "Longest push", (2, 10), (2, 10))
      expected.equipment.push_feet = 10
    }
    :reordering => {
      hand.drag(tab, "Move Thaw 1", (16, 16), (16, 60))
      wait(500ms)
      expected.winter.swap(1, 2)
    }
    :new_storm => {
      hand.press(tab, "Add a storm")
      expected.add_event(:storm(6))
    }
    :removal => {
      hand.press(tab, "Remove Storm 2")
      expected.remove_event(3)
    }
  }
}

fn expect_shown(tab: BrowserTab, expected: Plan) {
  expect saved_plan(tab) == expected
  forecast = Forecast(expected)
  expect totals(tab).starts_with("{forecast.truckloads()} | ")
  expect totals(tab).ends_with(" | {forecast.inches()} in")
}

test "what's unfinished counts before the next change, and is the earlier step to undo" {
  set_time_limit(5m)
  (hand, unfinished) = (each(Hand.all), each(Unfinished.all))
  var expected = small_plan(["o====oo"], [:storm(12), :thaw(50), :storm(12)])
  var earlier = List<Plan>()
  tab = open_plan(expected)
  tab.resize(1280, 1600)
  hand.press(tab, "Building")
  for turn, change in Change.all {
    earlier.push(expected)
    begin(unfinished, turn, tab, edit expected)
    earlier.push(expected)
    make(change, hand, tab, edit expected)
    expect_shown(tab, expected)
  }

  for plan in reverse earlier {
    hand.press(tab, "Undo")
    expect_shown(tab, plan)
  }

  expect tab.is_disabled("Undo")
}

// What's typed in a depth or a percentage. `first_value` is the one that the plan began with.
type Entry = nothing | good | first_value | refused | empty

// Each is refused by both kinds of field, with a message that has these words.
const refusals: List<(Text, Text)> = [
  ("18.5", "18 and 19"),
  ("2.25", "2 and 3"),
  ("0", "greater than or equal to 1"),
  ("-3", "greater than or equal to 1"),
  ("101", "less than or equal to"),
  ("1,5", "You typed 1,5"),
  ("1e", "enter a number"),
]

const lane = small_plan(["o====oo"], [:storm(12), :thaw(50), :storm(12)])

// A field, and what the page has to show once it has been left.
data Outcome {
  field: Text,
  amount: Int,
  complaint: Text? = none,
  plans: List<Plan> = [lane],  // The plan after each step that can be undone, oldest first.
}

// Makes the entries in the lane's first depth or its percentage, with Enter only between them.
fn type_entries(entries: [Entry], tab: BrowserTab, edit dice: random.Rng) -> Outcome {
  is_thaw = dice.below(2) == 1
  (field, first, most) = if is_thaw {
    ("Percent melted in Thaw 1", 50, 100)
  } else {
    ("Inches in Storm 1", 12, 60)
  }

  var outcome = Outcome { field, amount: first }, plan = lane
  tab.focus(field)
  for turn, entry in entries {
    if entry == :nothing { continue }
    (refused, reason) = refusals[dice.below(refusals.size)]
    if entry == :good { outcome.amount = 1 + dice.below(most) }
    if entry == :first_value { outcome.amount = first }
    outcome.complaint = if entry == :refused { reason } else { none }
    tab.type(field, match entry {
      :refused => refused
      :empty => ""
      else => "{outcome.amount}"
    })

    if turn < entries.size - 1 { tab.press("enter") }
    plan.winter[Int(is_thaw)].weather = if is_thaw {
      :thaw(outcome.amount)
    } else {
      :storm(outcome.amount)
    }

    if outcome.plans.last() != plan { outcome.plans.push(plan) }
  }

  outcome
}

fn Outcome.plan(self) -> Plan { @plans[@plans.size - 1] }

// Each run tries every pair of entries, with the field and the numbers drawn at random.
const pairs_of_entries: List<[Entry; 2]> =
  [Entry.nothing, :good, :refused].flat_map(earlier => Entry.all.map(last => [earlier, last]))

test "however a field is left, it shows the forecast's value, and only a refusal brings a message" {
  set_time_limit(10m)
  (hand, change) = (each(Hand.all), each(Change.all))
  var dice = random.new(Int(hand) * Change.all.size + Int(change))
  tab = open_plan(lane)
  tab.resize(1280, 1600)
  hand.press(tab, "Building")
  for entries in pairs_of_entries {
    outcome = type_entries(entries, tab, edit dice)
    var expected = outcome.plan()
    make(change, hand, tab, edit expected)
    expect_shown(tab, expected)
    expect tab.value(outcome.field) == "{outcome.amount}"
    if outcome.complaint is some(reason) {
      message = text_of(tab, "#notices")
      expect message.starts_with("{outcome.field}: ") and message.contains(reason)
      hand.press(tab, "Dismiss")
    }

    for plan in reverse outcome.plans {
      expect text_of(tab, "#notices") == ""
      hand.press(tab, "Undo")
      expect saved_plan(tab) == plan
    }

    expect tab.is_disabled("Undo")
  }
}

test "the last good value in a field outlasts the page, whatever else was typed there" {
  set_time_limit(5m)
  var dice = random.new(0)
  is_closed = each(false, true)
  var tab = open_plan(lane)
  for entries in pairs_of_entries {
    outcome = type_entries(entries, tab, edit dice)
    if is_closed {
      tab.close()
      tab = open_tab("/")
    } else {
      tab.reload()
    }

    expect_shown(tab, outcome.plan())
    expect tab.value(outcome.field) == "{outcome.amount}"
    save_elsewhere(tab, lane)
  }
}
