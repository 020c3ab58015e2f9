// Typing in a field: what's kept, what's refused, and when.
import random
import test_tabs { BrowserTab, open_tab }
import ./edit_helpers { changes_by, expect_shown }
import ./page_helpers { Hand, lane, open_plan, save_elsewhere, saved_plan, text_of }
import ./plan { Plan }

with test_tabs

// What's typed in a depth or a percentage. `first_value` is the one that the plan began with.
type Entry = nothing | good | first_value | refused | empty

// Each is refused by both kinds of field, with a message that has these words.
const refusals: List<(Text, Text)> = [
  ("18.5", "18 and 19"),
  ("2.25", "2 and 3"),
  ("0", "greater than or equal to 1"),
  ("-3", "greater than or equal to 1"),
  ("101", "less than or equal to"),
  ("1,5", "You typed 1,5"),
  ("1e", "enter a number"),
]

// A field, and what the page has to show once it has been left.
data Outcome {
  field: Text,
  amount: Int,
  complaint: Text? = none,
  plans: List<Plan> = [lane],  // The plan after each step that can be undone, oldest first.
}

// Makes the entries in the lane's first depth or its percentage, with Enter only between them.
fn type_entries(entries: [Entry], tab: BrowserTab, edit dice: random.Rng) -> Outcome {
  is_thaw = dice.below(2) == 1
  (field, first, most) = if is_thaw {
    ("Percent melted in Thaw 1", 50, 100)
  } else {
    ("Inches in Storm 1", 12, 60)
  }

  var outcome = Outcome { field, amount: first }, plan = lane
  tab.focus(field)
  for turn, entry in entries {
    if entry == :nothing { continue }
    (refused, reason) = refusals[dice.below(refusals.size)]
    if entry == :good { outcome.amount = 1 + dice.below(most) }
    if entry == :first_value { outcome.amount = first }
    outcome.complaint = if entry == :refused { reason } else { none }
    tab.type(field, match entry {
      :refused => refused
      :empty => ""
      else => "{outcome.amount}"
    })

    if turn < entries.size - 1 { tab.press("enter") }
    plan.winter[Int(is_thaw)].weather = if is_thaw {
      :thaw(outcome.amount)
    } else {
      :storm(outcome.amount)
    }

    if outcome.plans.last() != plan { outcome.plans.push(plan) }
  }

  outcome
}

fn Outcome.plan(self) -> Plan { @plans[@plans.size - 1] }

// Each run tries every pair of entries, with the field and the numbers drawn at random.
const pairs_of_entries: List<[Entry; 2]> =
  [Entry.nothing, :good, :refused].flat_map(earlier => Entry.all.map(last => [earlier, last]))

test "however a field is left, it shows the forecast's value, and only a refusal brings a message" {
  set_time_limit(10m)
  hand = each(Hand.all)
  changes = changes_by(hand)
  kind = each(0..changes.size)
  var dice = random.new(Int(hand) * changes.size + kind)
  tab = open_plan(lane)
  tab.resize(1280, 1600)
  hand.press(tab, "Building")
  for entries in pairs_of_entries {
    outcome = type_entries(entries, tab, edit dice)
    var expected = outcome.plan()
    changes[kind].make(tab, edit expected)
    expect_shown(tab, expected)
    expect tab.value(outcome.field) == "{outcome.amount}"
    if outcome.complaint is some(reason) {
      message = text_of(tab, "#notices")
      expect message.starts_with("{outcome.field}: ") and message.contains(reason)
      hand.press(tab, "Dismiss")
    }

    for plan in reverse outcome.plans {
      expect text_of(tab, "#notices") == ""
      hand.press(tab, "Undo")
      expect saved_plan(tab) == plan
    }

    expect tab.is_disabled("Undo")
  }
}

test "the last good value in a field outlasts the page, whatever else was typed there" {
  set_time_limit(5m)
  var dice = random.new(0)
  is_closed = each(false, true)
  var tab = open_plan(lane)
  for entries in pairs_of_entries {
    outcome = type_entries(entries, tab, edit dice)
    if is_closed {
      tab.close()
      tab = open_tab("/")
    } else {
      tab.reload()
    }

    expect_shown(tab, outcome.plan())
    expect tab.value(outcome.field) == "{outcome.amount}"
    save_elsewhere(tab, lane)
  }
}
