// Each kind of edit, made both on the page and by hand in the plan that a test expects.
import test_tabs { BrowserTab, wait }
import ./forecast { Forecast }
import ./grid { cell_at }
import ./page_helpers { Hand, map, point_at_cell, saved_plan, totals }
import ./plan { Plan }

// The strokes are made with the tool in hand, which has to be Building.
pub type Edit =
  | typed_title
  | typed_name(row: Int)
  | typed_depth(row: Int)
  | typed_percent
  | open_key_stroke
  | key_stroke
  | shortcut
  | interrupted_stroke
  | interrupted_slide
  | map_press(Hand)
  | map_drag(Hand)
  | slider_press(Hand)
  | slider_drag(Hand)
  | reordering(Hand)
  | new_storm(Hand)
  | removal(Hand)

// Each kind of change that a hand can make to the lane, in an order that they can all be made in.
pub fn changes_by(hand: Hand) -> List<Edit> {
  [
    :map_drag(hand),
    :slider_drag(hand),
    :slider_press(hand),
    :reordering(hand),
    :new_storm(hand),
    :removal(hand),
  ]
}

// Each turn has cells and values of its own, so that a later edit can't cover for one that was
// lost.
pub fn Edit.make(self, tab: BrowserTab, edit expected: Plan, turn: Int = 0) {
  x = F64(turn * 10 + 5)
  match self {
    :typed_title => {
      tab.type("Neighborhood", "Lane {turn}")
      expected.name = "Lane {turn}"
    }
    :typed_name(row) => {
      tab.type("Name of {expected.stage_name(row + 1)}", "Squall {turn}")
      expected.winter[row].name = "Squall {turn}"
    }
    :typed_depth(row) => {
      tab.type("Inches in {expected.stage_name(row + 1)}", "{30 + turn}")
      expected.winter[row].weather = :storm(30 + turn)
    }
    :typed_percent => {
      tab.type("Percent melted in Thaw 1", "{90 + turn}")
      expected.set_weather(2, :thaw(90 + turn))
    }
    :open_key_stroke | :key_stroke => {
      tab.press_in(map, "4")
      point_at_cell(tab, turn, 10)
      tab.press("space")
      if self == :key_stroke { tab.press("space") }
      build_on(edit expected, turn, 10)
    }
    :shortcut => tab.press_in(map, ".")
    :interrupted_stroke => {
      tab.finger_down(map, x, 205)
      tab.cancel_touch()
    }
    :interrupted_slide => {
      tab.finger_down("Pile height", 150, 10)
      tab.finger_move("Pile height", 250, 10)
      tab.cancel_touch()
    }
    :map_press(hand) => {
      hand.drag(tab, map, (x, 205), (x, 205))
      build_on(edit expected, turn, 20)
    }
    :map_drag(hand) => {
      hand.drag(tab, map, (x, 205), (x, 215))
      for row in [20, 21] { build_on(edit expected, turn, row) }
    }
    :slider_press(hand) => {
      is_low = expected.equipment.pile_feet == 1
      far_end = if is_low { tab.bounding_box("Pile height").width - 2.0 } else { 2.0 }
      hand.drag(tab, "Pile height", (far_end, 10), (far_end, 10))
      expected.equipment.pile_feet = if is_low { 12 } else { 1 }
    }
    :slider_drag(hand) => {
      hand.drag(tab, "Pile height", (8, 10), (tab.bounding_box("Pile height").width, 10))
      expected.equipment.pile_feet = 12
    }
    :reordering(hand) => {
      hand.drag(tab, "Move Thaw 1", (16, 16), (16, 60))
      wait(500ms)
      expected.winter.swap(1, 2)
    }
    :new_storm(hand) => {
      hand.press(tab, "Add a storm")
      expected.add_event(:storm(6))
    }
    :removal(hand) => {
      hand.press(tab, "Remove Storm 2")
      expected.remove_event(3)
    }
  }
}

fn build_on(edit plan: Plan, column: Int, row: Int) {
  plan.map.squares[cell_at(column, row)].ground = :building
}

pub fn expect_shown(tab: BrowserTab, expected: Plan) {
  expect saved_plan(tab) == expected
  forecast = Forecast(expected)
  expect totals(tab).starts_with("{forecast.truckloads()} | ")
  expect totals(tab).ends_with(" | {forecast.inches()} in")
}
