// Sending pavement's snow to a pile or to the trucks.
import test_tabs { css, open_tab }
import ./helpers { sent }
import ./page_helpers {
  loads, look_at, map, open_street, orders, paint, path_of, point_at_cell, saved_plan, send,
  text_of, totals,
}

with test_tabs

const one_too_far = "100 sq ft of pavement is assigned to a pile out of reach."

test "a cell can be sent to a farther pile, and back to the nearest" {
  tab = open_street(["o====o"])
  expect loads(tab) == "20 20"
  send(tab, (2, 0), (2, 0), "Pile B")
  expect loads(tab) == "10 30" and tab.is_visible("No pile overflows")
  expect path_of(tab, "[data-pile=B] .zone") == "M20 0h30v10h-30z"
  expect look_at(tab, 2, 0) == "From here: 10 in to pile B (30 ft). Assigned to pile B."
  expect orders(tab)
    == ["A 100 sq ft 12 yd³ Lasts the winter Use B", "B 300 sq ft 12 yd³ Lasts the winter Use A"]
  tab.click("Planner")
  send(tab, (2, 0), (2, 0), "Nearest pile")
  expect loads(tab) == "20 20" and saved_plan(tab).assignments == sent([])
}

test "assigned snow turns to another pile when its own is full, and then to the trucks" {
  tab = open_street(["oo===o"])
  tab.type("Pile height", "1")
  send(tab, (0, 0), (5, 0), "Pile B")
  expect tab.is_visible("Pile B overflows first") and loads(tab) == "10 20"
  expect tab.is_visible("That happens at inch 7 of “Storm 1”.")
  expect look_at(tab, 2, 0)
    == "From here: 7 in to pile B (30 ft), then 3 in to pile A (10 ft). Assigned to pile B."
  expect look_at(tab, 3, 0)
    == "From here: 6 in to pile B (20 ft), then 4 in to pile A (20 ft). Assigned to pile B."
  expect orders(tab) == [
    "A 0 sq ft 4 yd³ Lasts the winter —",
    "B 300 sq ft 2 yd³ Overflows at inch 7 of “Storm 1” Use A",
  ]
  tab.click("Planner")
  tab.type("Inches in Storm 1", "21")
  tab.press("enter")
  expect tab.texts(css(".gauges small"))[0] == "Overflows at inch 21 of “Storm 1”"
  expect text_of(tab, ".balance") == "63 units cleared so far = 60 piled + 0 melted + 3 hauled"
}

test "snow that's sent to the trucks is hauled, with no overflow and no warning" {
  tab = open_street(["o===="])
  send(tab, (1, 0), (2, 0), "The trucks")
  expect text_of(tab, ".balance") == "40 units cleared so far = 20 piled + 0 melted + 20 hauled"
  expect totals(tab) == "1 | $180 | 10 in"
  expect tab.is_visible("No pile overflows") and text_of(tab, ".caution") == ""
  expect look_at(tab, 1, 0) == "From here: 10 in hauled away. Assigned to the trucks."
  expect orders(tab) == ["A 200 sq ft 12 yd³ Lasts the winter Haul"]
  expect path_of(tab, ".hauled") == "M10 0h20v10h-20z"
}

test "an assignment waits while its pile is out of reach" {
  tab = open_street(["o====o"], push_feet: 30)
  send(tab, (0, 0), (5, 0), "Pile B")
  expect loads(tab) == "10 30" and text_of(tab, ".caution") == one_too_far
  expect look_at(tab, 1, 0)
    == "From here: 10 in to pile A (10 ft). Assigned to pile B, which is out of reach."
  tab.type("Longest push", "40")
  expect loads(tab) == "0 40" and text_of(tab, ".caution") == ""
  paint(tab, "Hydrant", (2, 0), (2, 0))
  expect loads(tab) == "10 20" and text_of(tab, ".caution") == one_too_far
  paint(tab, "Eraser", (2, 0), (2, 0))
  expect loads(tab) == "10 30" and text_of(tab, ".caution") == ""
  expect saved_plan(tab).assignments == sent([".B.BB"])
}

test "an assignment stays with its pile when that's relettered, split or joined" {
  set_time_limit(120s)
  tab = open_street(["o=====", "..oooo"])
  send(tab, (0, 0), (5, 0), "Pile B")
  before = saved_plan(tab)
  for (tool, from, to, expected, letter) in [
    ("Pile lawn", (9, 0), (9, 0), "0 0 50", "C"),
    ("Eraser", (3, 1), (3, 1), "0 0 50", "C"),
    ("Eraser", (3, 1), (4, 1), "0 50 0", "B"),
    ("Pile lawn", (0, 1), (1, 1), "50", "A"),
  ] {
    paint(tab, tool, from, to)
    expect loads(tab) == expected and tab.count(css(".toast")) == 0
    expect look_at(tab, 1, 0).ends_with(" Assigned to pile {letter}.")
    tab.click("Undo")
    expect saved_plan(tab) == before and loads(tab) == "0 50"
  }
}

test "assignments are dropped with their pile, and only undo brings them back" {
  tab = open_street(["o=====", "..oooo"])
  send(tab, (0, 0), (5, 0), "Pile B")
  paint(tab, "Eraser", (0, 1), (5, 1))
  expect tab.has_text(css(".toast"), "Assignments were dropped for 500 sq ft of pavement")
  expect loads(tab) == "50"
  paint(tab, "Pile lawn", (2, 1), (5, 1))
  expect loads(tab) == "10 40"
  for _ in 0..2 { tab.click("Undo") }
  expect loads(tab) == "0 50"
}

test "a box that covers a pile and then draws back drops nothing" {
  tab = open_street(["o=====", "..oooo"])
  send(tab, (0, 0), (5, 0), "Pile B")
  tab.click("Eraser")
  point_at_cell(tab, 2, 1)
  tab.pointer_down()
  for column in [5, 2] { point_at_cell(tab, column, 1) }
  tab.pointer_up()
  expect loads(tab) == "0 50" and tab.count(css(".toast")) == 0
}

test "sending two stretches of the example farther saves four truckloads" {
  tab = open_tab("/")
  send(tab, (9, 10), (18, 13), "Pile E")
  send(tab, (31, 15), (39, 21), "Pile B")
  expect tab.is_visible("Pile C overflows first")
  expect tab.is_visible("That happens at inch 9 of “Nor’easter”.")
  expect text_of(tab, ".accounts tbody tr > :nth-child(5)") == "0 | 0 | 0 | 0 | 0 | 0 | 72 | 0 | 0"
  expect totals(tab) == "1 | $180 | 49 in"
  expect text_of(tab, ".effect") == "Your last change saves 4 truckloads."
  expect tab.is_visible("300 sq ft of pavement is assigned to a pile out of reach.")
  expect orders(tab).map(order => "{order.cut_text(" sq ft").0}")
    == ["A 4,000", "B 6,900", "C 3,300", "D 2,200", "E 7,400", "F 2,100"]
}

test "the map marks what's assigned, and to where, only while Send to is chosen" {
  tab = open_street(["o====o"], push_feet: 30)
  send(tab, (1, 0), (3, 0), "Pile B")
  send(tab, (2, 0), (2, 0), "The trucks")
  expect tab.count(css(".assigned")) == 3 and text_of(tab, ".assigned .tint-1") == "B | B"
  expect tab.attribute(css(".assigned:has(.too-far)"), "transform") == "translate(15 5)"
  expect tab.attribute(css(".assigned:has(.to-trucks)"), "transform") == "translate(25 5)"
  tab.click("Look")
  expect tab.count(css(".assigned")) == 0 and not tab.is_visible("The trucks")
}

test "the keys and a finger can assign" {
  tab = open_street(["o====o"])
  tab.press("8")
  tab.press_in("Pile A", "right")
  point_at_cell(tab, 1, 0)
  tab.focus(map)
  for key in ["space", "right", "space"] { tab.press(key) }
  tab.tap("The trucks")
  tab.finger_down(map, 35, 5)
  tab.finger_move(map, 75, 25)
  tab.finger_up()
  expect saved_plan(tab).assignments == sent([".BBtt"])
  tab.press_in("The trucks", "ctrl+z")
  expect saved_plan(tab).assignments == sent([".BB"])
}

test "Send to leaves the map where it is, and fits a phone" {
  tab = open_tab("/")
  tab.resize(each(360, 1280), 740)
  before = tab.bounding_box(map)
  tab.press("8")
  expect tab.is_visible("Nearest pile") and tab.bounding_box(map) == before
  expect not tab.overflows_horizontally(css("html, .panel"))
}
