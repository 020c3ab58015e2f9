import json
import test_tabs { BrowserTab, css, open_blank_tab, open_tab, wait }
import ./equipment { Equipment }
import ./helpers { small_plan }
import ./plan { Plan }

pub const map = "Neighborhood map"

// Saves a plan as another tab would. A tab that's asleep may not hear of it.
pub fn save_elsewhere(tab: BrowserTab, plan: Plan, is_heard: Bool = true) {
  tab.store(:unsent, "plan", json.encode(plan), is_heard: is_heard)
}

pub fn open_plan(plan: Plan) -> BrowserTab {
  tab = open_tab("/")
  save_elsewhere(tab, plan)
  tab.reload()
  tab
}

// Pile A holds 20 units and pile B holds 40, and each is nearest for two of the four paved cells.
// The first storm leaves 20 and 28, and the thaw 10 and 14. The second storm fills A with its fifth
// inch and B with its ninth, so its last three inches, or 12 units, are hauled.
pub const lane = small_plan(["o====oo"], [:storm(12), :thaw(50), :storm(12)])

pub fn open_lane() -> BrowserTab { open_plan(lane) }

// One 10 in storm falls, and each cell of a pile holds 120 units.
pub fn open_street(lines: [Text], push_feet: Int = 150) -> BrowserTab {
  var plan = small_plan(lines, [:storm(10)])
  plan.equipment = Equipment { pile_feet: 6, push_feet, truck_yards: 14, load_dollars: 180 }
  open_plan(plan)
}

pub fn open_on_touch_screen(width: Int) -> BrowserTab {
  tab = open_blank_tab()
  tab.add_touch_screen()
  tab.resize(width, 800)
  tab.visit("/")
  tab
}

pub type Hand = mouse | finger

pub fn Hand.drag(self, tab: BrowserTab, target: Str, from: (F64, F64), to: (F64, F64)) {
  if self == :finger {
    tab.finger_down(target, from.0, from.1)
    if to != from { tab.finger_move(target, to.0, to.1) }
    wait(100ms)
    tab.finger_up()
  } else {
    tab.point_at(target, from.0, from.1)
    tab.pointer_down()
    tab.point_at(target, to.0, to.1)
    wait(100ms)
    tab.pointer_up()
  }
}

pub fn Hand.press(self, tab: BrowserTab, target: Str) {
  if self == :finger { tab.tap(target) } else { tab.click(target) }
}

pub fn text_of(tab: BrowserTab, selector: Str) -> Text { tab.texts(css(selector)).join(" | ") }

// The winter's truckloads, their cost and its snowfall, as in "5 | $900 | 49 in".
pub fn totals(tab: BrowserTab) -> Text { text_of(tab, ".totals dd") }

pub fn path_of(tab: BrowserTab, selector: Str) -> Text? {
  tab.attribute(css(".map {selector}"), "d")
}

pub fn saved_plan(tab: BrowserTab) -> Plan {
  Plan.parse(tab.stored(:unsent, "plan") else "") else panic("no plan is saved")
}

pub fn point_at_cell(tab: BrowserTab, column: Int, row: Int) {
  tab.point_at(map, F64(column * 10 + 5), F64(row * 10 + 5))
}

pub fn drag_cells(tab: BrowserTab, from: (Int, Int), to: (Int, Int)) {
  point_at_cell(tab, from.0, from.1)
  tab.pointer_down()
  point_at_cell(tab, to.0, to.1)
  tab.pointer_up()
}

pub fn look_at(tab: BrowserTab, column: Int, row: Int) -> Text {
  tab.click("Look")
  point_at_cell(tab, column, row)
  text_of(tab, ".hint")
}

pub fn send(tab: BrowserTab, from: (Int, Int), to: (Int, Int), pick: Str) {
  tab.click("Send to")
  tab.click(pick)
  drag_cells(tab, from, to)
}

// The units on each pile, as in "20 20".
pub fn loads(tab: BrowserTab) -> Text {
  tab.texts(css(".gauges .load")).map(gauge => "{gauge.cut(' ').0}").join(" ")
}

// Opens the contractor's map, and reads each pile's row.
pub fn orders(tab: BrowserTab) -> List<Text> {
  tab.click("Contractor’s map")
  tab.texts(css(".orders tbody tr:not([aria-hidden])"))
}

pub fn paint(tab: BrowserTab, tool: Str, from: (Int, Int), to: (Int, Int)) {
  tab.click(tool)
  drag_cells(tab, from, to)
}

// Moves the example's pile E one cell away from the street.
pub fn set_pile_back(tab: BrowserTab) {
  paint(tab, "Eraser", (16, 19), (22, 19))
  paint(tab, "Pile lawn", (16, 22), (22, 22))
}

pub fn save_as_file(tab: BrowserTab) -> Text {
  tab.click("Plan")
  tab.click("Save as a file")
  tab.downloads()[0].text()
}

pub fn open_file(tab: BrowserTab, text: Str) {
  tab.add_file("edited.json", "application/json", text.bytes)
  tab.click("Plan")
  tab.click("Open a file…")
  tab.type("Choose a file", "edited.json")
}
