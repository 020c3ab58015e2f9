// Follows each kind of edit with each other kind, and expects the page to keep just those edits.
import test_tabs { BrowserTab, open_tab }
import ./grid { cell_at }
import ./helpers { small_plan }
import ./page_helpers { drag_cells, map, open_plan, point_at_cell, saved_plan }
import ./plan { Plan }
import ./weather { Weather }

with test_tabs

type Edit =
  | mouse_stroke
  | finger_stroke
  | key_stroke
  | open_key_stroke
  | interrupted_stroke
  | slider_press
  | interrupted_slide
  | typed_title
  | typed_name
  | typed_depth
  | shortcut

// Makes one edit on the page, and by hand in `expected`. Each turn has a cell and a storm of its
// own, so that a later edit can't cover for one that was lost.
fn make(kind: Edit, turn: Int, tab: BrowserTab, edit expected: Plan) {
  match kind {
    :mouse_stroke => drag_cells(tab, (turn, 20), (turn, 20))
    :finger_stroke => {
      tab.finger_down(map, F64(turn * 10 + 5), 205)
      tab.finger_up()
    }
    :key_stroke | :open_key_stroke => {
      tab.press_in(map, "4")
      point_at_cell(tab, turn, 20)
      tab.press("space")
      if kind == :key_stroke { tab.press("space") }
    }
    :interrupted_stroke => {
      tab.finger_down(map, F64(turn * 10 + 5), 205)
      tab.cancel_touch()
    }
    :slider_press => {
      is_low = expected.equipment.pile_feet == 1
      width = tab.bounding_box("Pile height").width
      tab.point_at("Pile height", if is_low { width - 2.0 } else { 2.0 }, 10)
      tab.pointer_down()
      tab.pointer_up()
      expected.equipment.pile_feet = if is_low { 12 } else { 1 }
    }
    :interrupted_slide => {
      tab.finger_down("Pile height", 150, 10)
      tab.finger_move("Pile height", 250, 10)
      tab.cancel_touch()
    }
    :typed_title => {
      tab.type("Neighborhood", "Lane {turn}")
      expected.name = "Lane {turn}"
    }
    :typed_name => {
      tab.type("Name of Storm {turn + 1}", "Squall {turn}")
      expected.winter[turn].name = "Squall {turn}"
    }
    :typed_depth => {
      tab.type("Inches in Storm {turn + 1}", "20")
      expected.winter[turn].weather = :storm(20)
    }
    :shortcut => tab.press_in(map, ".")
  }

  if kind is :mouse_stroke | :finger_stroke | :key_stroke | :open_key_stroke {
    expected.map.squares[cell_at(turn, 20)].ground = :building
  }
}

test "each kind of edit is kept, whichever kind comes before or after it" {
  set_time_limit(10m)
  first = each(Edit.all)
  edits = Edit.all[Int(first)..].flat_map(other => [first, other]) + [first]
  var expected = small_plan(["o====oo"], List.filled(edits.size, Weather.storm(1)))
  tab = open_plan(expected)
  tab.click("Building")
  for turn, kind in edits {
    make(kind, turn, tab, edit expected)
    expect tab.value("Pile height") == "{expected.equipment.pile_feet}"
  }

  tab.click("Contractor’s map")
  expect saved_plan(tab) == expected
}

test "each kind of edit is kept if the tab is closed at once" {
  set_time_limit(5m)
  var expected = small_plan(["o====oo"], [:storm(1)])
  tab = open_plan(expected)
  tab.click("Building")
  make(each(Edit.all), 0, tab, edit expected)
  tab.close()
  expect saved_plan(open_tab("/")) == expected
}
