// Pushing snow past the curb.
import test_tabs { css, open_tab }
import ./page_helpers {
  loads, look_at, open_street, orders, paint, path_of, send, set_pile_back, text_of, totals,
}

with test_tabs

const setting = "Push past the curb"

test "a pile that stands back takes snow once the push may go past the curb" {
  tab = open_street(["o.==="])
  expect tab.value(setting) == "0"
  expect text_of(tab, ".balance") == "30 units cleared so far = 0 piled + 0 melted + 30 hauled"
  tab.type(setting, "10")
  expect text_of(tab, ".balance") == "30 units cleared so far = 30 piled + 0 melted + 0 hauled"
  expect loads(tab) == "30" and text_of(tab, ".caution") == ""
  expect look_at(tab, 2, 0) == "From here: 10 in to pile A (20 ft)."
  expect path_of(tab, ".route") == "M25 5L15 5L5 5"
  expect look_at(tab, 1, 0) == "Plain lawn, which takes no snow."
  tab.type("Longest push", "30")
  expect text_of(tab, ".balance") == "30 units cleared so far = 20 piled + 0 melted + 10 hauled"
}

test "the contractor's map has a line past the curb, over lawn that isn't cleared" {
  tab = open_street(["o.==="])
  tab.type(setting, "10")
  expect orders(tab) == ["A 300 sq ft 12 yd³ Lasts the winter Haul"]
  expect text_of(tab, ".estimate").starts_with("300 sq ft to clear.")
  expect path_of(tab, ".zone") == "M20 0h30v10h-30z"
  expect path_of(tab, ".tint-0[data-crossing=A] .line")
    == "M28.66 8.66L18.66 8.66M18.66 8.66L8.66 8.66"
  expect path_of(tab, "[data-crossing=A] .heads")?.starts_with("M17.80 8.66L22.20") == true
}

test "a sidewalk counts among the last cells of the street's push" {
  tab = open_street(["o=.=="])
  tab.type(setting, "10")
  expect text_of(tab, ".balance") == "30 units cleared so far = 10 piled + 0 melted + 20 hauled"
  tab.type(setting, "20")
  expect loads(tab) == "30"
}

test "a push may turn past the curb, but can't cut the corner" {
  tab = open_street(["o.", "..", ".="])
  tab.type(setting, "10")
  expect text_of(tab, ".balance") == "10 units cleared so far = 0 piled + 0 melted + 10 hauled"
  tab.type(setting, "20")
  expect look_at(tab, 1, 2) == "From here: 10 in to pile A (30 ft)."
  expect path_of(tab, ".route") == "M15 25L15 15L15 5L5 5"
}

test "the cells past the curb count toward the nearest pile and an assignment's reach" {
  tab = open_street(["o.====o"])
  expect loads(tab) == "0 40"
  tab.type(setting, "10")
  expect loads(tab) == "20 20"
  send(tab, (5, 0), (5, 0), "Pile A")
  expect loads(tab) == "30 10"
  paint(tab, "Corner", (1, 0), (1, 0))
  expect loads(tab) == "30 10" and text_of(tab, ".caution") == ""
  tab.type(setting, "0")
  expect loads(tab) == "0 40"
  expect text_of(tab, ".caution") == "100 sq ft of pavement is assigned to a pile out of reach."
}

test "snow isn't pushed across a full pile to the one behind it" {
  tab = open_street(["o.o="])
  tab.type(setting, "30")
  tab.type("Pile height", "1")
  tab.type("Inches in Storm 1", "30")
  tab.press("enter")
  expect text_of(tab, ".gauges small").ends_with(" | Overflows at inch 21 of “Storm 1”")
  expect loads(tab) == "0 20"
  expect text_of(tab, ".balance") == "30 units cleared so far = 20 piled + 0 melted + 10 hauled"
}

test "past the curb, snow goes around a building or a hydrant" {
  tab = open_street([each("o.#=", "o.H=")])
  tab.type(setting, "30")
  expect look_at(tab, 3, 0) == "From here: 10 in hauled away."
  paint(tab, "Pavement", (3, 1), (3, 1))
  expect look_at(tab, 3, 0) == "From here: 10 in to pile A (50 ft)."
}

test "a way stays on the pavement if the lawn is no shorter" {
  tab = open_street(["o..", "==="])
  tab.type(setting, "30")
  expect loads(tab) == "30"
  tab.click("Contractor’s map")
  expect tab.count(css("[data-crossing]")) == 1 and tab.count(css("[data-crossing] .line")) == 0
}

test "with the example's pile E set back, 10 ft past the curb saves 16 truckloads" {
  tab = open_tab("/")
  set_pile_back(tab)
  expect totals(tab) == "23 | $4,140 | 49 in"
  tab.type(setting, "10")
  expect totals(tab) == "7 | $1,260 | 49 in"
  expect text_of(tab, ".effect") == "Your last change saves 16 truckloads."
  expect tab.is_visible("Pile E overflows first")
  expect tab.is_visible("That happens at inch 4 of “Nor’easter”.")
  expect orders(tab).map(order => "{order.cut_text(" sq ft").0}")
    == ["A 5,800", "B 4,900", "C 3,300", "D 2,400", "E 4,200", "F 5,300"]
  tab.click("Planner")
  tab.click("Undo")
  expect tab.value(setting) == "0" and totals(tab) == "23 | $4,140 | 49 in"
}

test "the contractor's directions and the legend follow the setting" {
  tab = open_street(["o.==="])
  for (feet, rule, across) in [
    ("10", "Leave the pavement only for the last 10 ft", "other pavement or past the curb"),
    ("30", "Leave the pavement only for the last 30 ft", "other pavement or past the curb"),
    ("0", "Stay on the pavement", "other pavement"),
  ] {
    tab.type(setting, feet)
    tab.click("Contractor’s map")
    expect tab.has_text(css("ol"), "follow the line. {rule}, and push no more than 150 ft.")
    expect tab.is_visible("Push across {across}, to the pile of the line’s color")
    tab.click("Planner")
  }
}

test "the hint tells of pushing past the curb" {
  tab = open_street(["o.==="])
  tab.click("Pile lawn")
  expect text_of(tab, ".hint").ends_with("It has to touch the pavement.")
  tab.type(setting, "20")
  expect text_of(tab, ".hint").ends_with("It can be up to 20 ft past the curb.")
}
