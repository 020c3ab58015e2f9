// Leaves each kind of edit unfinished, and goes on to each kind of change, by mouse and by finger.
import test_tabs { BrowserTab, css, wait }
import ./forecast { Forecast }
import ./grid { cell_at }
import ./helpers { small_plan }
import ./page_helpers { Hand, open_plan, point_at_cell, saved_plan }
import ./plan { Plan }

with test_tabs

const map = "Neighborhood map"

type Unfinished = title | name | depth | percent | key_stroke
type Change = stroke | slider_drag | slider_tap | reordering | new_storm | removal

// Each of these two acts on the page, and by hand on `expected`.
fn begin(kind: Unfinished, turn: Int, tab: BrowserTab, edit expected: Plan) {
  match kind {
    :title => {
      tab.type("Neighborhood", "Lane {turn}")
      expected.name = "Lane {turn}"
    }
    :name => {
      tab.type(css(".events li:first-child input:not([type=number])"), "Squall {turn}")
      expected.winter[0].name = "Squall {turn}"
    }
    :depth => {
      tab.type(css(".events li:first-child [type=number]"), "{30 + turn}")
      expected.winter[0].weather = :storm(30 + turn)
    }
    :percent => {
      tab.type("Percent melted in Thaw 1", "{90 + turn}")
      expected.set_weather(2, :thaw(90 + turn))
    }
    :key_stroke => {
      point_at_cell(tab, turn, 10)
      tab.press_in(map, "space")
      expected.map.squares[cell_at(turn, 10)].ground = :building
    }
  }
}

fn make(kind: Change, hand: Hand, tab: BrowserTab, edit expected: Plan) {
  match kind {
    :stroke => {
      hand.drag(tab, map, (5, 205), (15, 205))
      for column in 0..2 { expected.map.squares[cell_at(column, 20)].ground = :building }
    }
    :slider_drag => {
      hand.drag(tab, "Pile height", (8, 10), (tab.bounding_box("Pile height").width, 10))
      expected.equipment.pile_feet = 12
    }
    :slider_tap => {
      hand.drag(tab, "Longest push", (2, 10), (2, 10))
      expected.equipment.push_feet = 10
    }
    :reordering => {
      hand.drag(tab, "Move Thaw 1", (16, 16), (16, 60))
      wait(500ms)
      expected.winter.swap(1, 2)
    }
    :new_storm => {
      hand.press(tab, "Add a storm")
      expected.add_event(:storm(6))
    }
    :removal => {
      hand.press(tab, "Remove Storm 2")
      expected.remove_event(3)
    }
  }
}

fn expect_shown(tab: BrowserTab, expected: Plan) {
  expect saved_plan(tab) == expected
  forecast = Forecast(expected)
  totals = tab.texts(css(".totals dd"))
  expect totals[0] == "{forecast.truckloads()}" and totals[2] == "{forecast.inches()} in"
}

test "what's unfinished counts before the next change, and is the earlier step to undo" {
  set_time_limit(5m)
  (hand, unfinished) = (each(Hand.all), each(Unfinished.all))
  var expected = small_plan(["o====oo"], [:storm(12), :thaw(50), :storm(12)])
  var earlier = List<Plan>()
  tab = open_plan(expected)
  tab.resize(1280, 1600)
  hand.press(tab, "Building")
  for turn, change in Change.all {
    earlier.push(expected)
    begin(unfinished, turn, tab, edit expected)
    earlier.push(expected)
    make(change, hand, tab, edit expected)
    expect_shown(tab, expected)
  }

  for plan in reverse earlier {
    hand.press(tab, "Undo")
    expect_shown(tab, plan)
  }

  expect tab.is_disabled("Undo")
}
