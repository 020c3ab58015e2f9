// Follows each kind of edit, finished or not, with each other kind, and expects none to be lost.
import test_tabs { open_tab }
import ./edit_helpers { Edit, changes_by, expect_shown }
import ./helpers { small_plan }
import ./page_helpers { Hand, lane, open_plan, saved_plan }
import ./plan { Plan }
import ./weather { Weather }

with test_tabs

// What's typed goes in this row of the winter.
fn kinds_of_edit(row: Int) -> List<Edit> {
  [
    :map_press(:mouse),
    :map_press(:finger),
    :key_stroke,
    :open_key_stroke,
    :interrupted_stroke,
    :slider_press(:mouse),
    :interrupted_slide,
    :typed_title,
    :typed_name(row),
    :typed_depth(row),
    :shortcut,
  ]
}

const kind_count = kinds_of_edit(0).size

test "each kind of edit is kept, whichever kind comes before or after it" {
  set_time_limit(10m)
  first = each(0..kind_count)
  others = List.filled_by(kind_count - first, later => first + later)
  kinds = others.flat_map(other => [first, other]) + [first]
  var expected = small_plan(["o====oo"], List.filled(kinds.size, Weather.storm(1)))
  tab = open_plan(expected)
  tab.click("Building")
  for turn, kind in kinds {
    // Each turn has a storm of its own too.
    kinds_of_edit(turn)[kind].make(tab, edit expected, turn: turn)
    expect tab.value("Pile height") == "{expected.equipment.pile_feet}"
  }

  tab.click("Contractor’s map")
  expect saved_plan(tab) == expected
}

test "each kind of edit is kept if the tab is closed at once" {
  set_time_limit(5m)
  var expected = small_plan(["o====oo"], [:storm(1)])
  tab = open_plan(expected)
  tab.click("Building")
  each(kinds_of_edit(0)).make(tab, edit expected)
  tab.close()
  expect saved_plan(open_tab("/")) == expected
}

const unfinished_edits: List<Edit> = [
  :typed_title, :typed_name(0), :typed_depth(0), :typed_percent, :open_key_stroke,
]

test "what's unfinished counts before the next change, and is the earlier step to undo" {
  set_time_limit(5m)
  (hand, unfinished) = (each(Hand.all), each(unfinished_edits))
  var expected = lane
  var earlier = List<Plan>()
  tab = open_plan(expected)
  tab.resize(1280, 1600)
  hand.press(tab, "Building")
  for turn, change in changes_by(hand) {
    earlier.push(expected)
    unfinished.make(tab, edit expected, turn: turn)
    earlier.push(expected)
    change.make(tab, edit expected, turn: turn)
    expect_shown(tab, expected)
  }

  for plan in reverse earlier {
    hand.press(tab, "Undo")
    expect_shown(tab, plan)
  }

  expect tab.is_disabled("Undo")
}
