// Which pile Send to has picked, as the map changes.
import json
import random { Rng }
import test_tabs { BrowserTab, open_blank_tab }
import ./brush { Stroke }
import ./grid { Cell }
import ./helpers { sent, small_plan }
import ./page_helpers {
  drag_cells, loads, map, open_street, paint, point_at_cell, save_elsewhere, saved_plan, send,
  text_of,
}
import ./piles

with test_tabs

test "a pile that's shown as picked stays picked, whether or not it was clicked" {
  tab = open_street([".....oo", "o======"])
  tab.click("Send to")
  if each(false, true) { tab.click("Pile A") }
  drag_cells(tab, (1, 1), (1, 1))
  paint(tab, "Pile lawn", (2, 0), (2, 0))
  tab.click("Send to")
  expect tab.is_checked("Pile B")
  drag_cells(tab, (2, 1), (2, 1))
  expect saved_plan(tab).assignments == sent(["", ".BB"]) and loads(tab) == "10 50 0"
}

// Pile B has moved back one cell from the street, and has had pavement sent to it on the way.
fn open_with_pile_moved() -> BrowserTab {
  tab = open_street(["o====o"])
  tab.type("Push past the curb", "10")
  send(tab, (1, 0), (1, 0), "Pile B")
  paint(tab, "Pile lawn", (6, 0), (6, 0))
  paint(tab, "Eraser", (5, 0), (5, 0))
  tab.click("Send to")
  expect tab.is_checked("Pile B")
  drag_cells(tab, (2, 0), (2, 0))
  tab
}

test "the pick follows a pile that moves, and through Undo and Redo" {
  set_time_limit(120s)
  tab = open_with_pile_moved()
  expect saved_plan(tab).assignments == sent([".BB"]) and loads(tab) == "10 30"
  for button in ["Undo", "Undo", "Undo", "Redo", "Redo", "Redo"] {
    tab.click(button)
    expect tab.is_checked("Pile B")
  }
}

test "when the picked pile is gone, the first is picked and followed in its turn" {
  set_time_limit(120s)
  tab = open_with_pile_moved()
  paint(tab, "Eraser", (6, 0), (6, 0))
  if each(true, false) {
    tab.click("Send to")
    expect tab.is_checked("Pile A")
  }

  for row in [2, 1] { paint(tab, "Pile lawn", (0, row), (0, row)) }
  paint(tab, "Eraser", (0, 0), (0, 1))
  paint(tab, "Pile lawn", (8, 0), (8, 0))
  tab.click("Send to")
  expect tab.is_checked("Pile B")
}

test "the pick follows another tab's change that this one slept through" {
  tab = open_street(["o====o"])
  send(tab, (1, 0), (1, 0), "Pile B")
  save_elsewhere(tab, small_plan(["o====oo"], []), is_heard: false)
  paint(tab, "Eraser", (5, 0), (5, 0))
  tab.click("Send to")
  expect tab.is_checked("Pile B")
}

test "a stroke that covers the picked pile and is canceled leaves it picked" {
  tab = open_street(["o====o"])
  send(tab, (1, 0), (1, 0), "Pile B")
  point_at_cell(tab, 5, 0)
  for key in ["7", "space", "escape", "8"] { tab.press_in(map, key) }
  expect tab.is_checked("Pile B")
}

test "nothing is picked until Send to is chosen, and the trucks stay picked like any pile" {
  tab = open_street([".====o"])
  paint(tab, "Pile lawn", (0, 0), (0, 0))
  tab.click("Send to")
  expect tab.is_checked("Pile A")
  paint(tab, "Eraser", (0, 0), (5, 0))
  paint(tab, "Pile lawn", (0, 0), (0, 0))
  tab.click("Send to")
  expect tab.is_checked("The trucks")
}

test "Undo brings back a pile and its assignment, but not its being picked" {
  tab = open_street(["o====o"])
  send(tab, (1, 0), (1, 0), "Pile B")
  paint(tab, "Eraser", (5, 0), (5, 0))
  tab.click("Send to")
  expect tab.is_checked("Pile A")
  tab.click("Undo")
  expect loads(tab) == "10 30" and tab.is_checked("Pile A")
}

test "a blank map picks the trucks, which stay picked when a pile is painted" {
  tab = open_street(["o====o"])
  for target in ["Send to", "Pile B", "Plan", "Start a blank map", "Replace"] { tab.click(target) }
  paint(tab, "Pavement", (1, 0), (4, 0))
  paint(tab, "Pile lawn", (0, 0), (0, 0))
  tab.click("Send to")
  expect tab.is_checked("The trucks")
  drag_cells(tab, (1, 0), (1, 0))
  expect text_of(tab, ".balance") == "40 units cleared so far = 30 piled + 0 melted + 10 hauled"
}

test "the pick follows the saves of a tab that has an earlier version of the page" {
  tab = open_blank_tab()
  tab.store(:local, "plan", json.encode(small_plan(["o====o"], [])))
  tab.visit("/")
  for target in ["Send to", "Pile B"] { tab.click(target) }
  for row in ["o====oo", "o====.o"] {
    tab.store(:local, "plan", json.encode(small_plan([row], [])))
    expect tab.is_checked("Pile B")
  }
}

test "the pile that's picked stays picked when its letter changes, until it's gone" {
  tab = open_street(["o=====", "..oooo"])
  send(tab, (1, 0), (1, 0), "Pile B")
  paint(tab, "Pile lawn", (9, 0), (9, 0))
  tab.click("Send to")
  expect tab.is_checked("Pile C")
  for (row, label) in [(1, "Pile A"), (0, "The trucks")] {
    paint(tab, "Eraser", (0, row), (9, row))
    tab.click("Send to")
    expect tab.is_checked(label)
  }
}

test "a stroke keeps to its pile if another tab reletters it, and assigns nothing if it's gone" {
  set_time_limit(120s)
  (theirs, expected) = each((".====o", ".A"), ("o====.o", ""), ("o====", ""))
  tab = open_street(["o====o"])
  tab.click("Send to")
  tab.click("Pile B")
  point_at_cell(tab, 1, 0)
  tab.pointer_down()
  save_elsewhere(tab, small_plan([theirs], []), is_heard: each(true, false))
  tab.pointer_up()
  expect saved_plan(tab) == small_plan([theirs], [], to: [expected])
}

// Most changes touch the picked pile or the lawn beside it, so that it moves, splits, joins and
// goes.
fn change_map(tab: BrowserTab, picked: [Cell], edit dice: Rng) {
  cell = picked[dice.below(picked.size)]
  spot = (grid.column_of(cell), grid.row_of(cell))
  beside = (max(spot.0 + dice.below(5) - 2, 0), dice.below(3))
  match dice.below(10) {
    0 if tab.is_enabled("Redo") => tab.click("Redo")
    0..=1 if tab.is_enabled("Undo") => tab.click("Undo")
    2 => {
      var theirs = saved_plan(tab)
      Stroke(:paint(:eraser), :box, cell).apply(edit theirs)
      save_elsewhere(tab, theirs)
    }
    3 => paint(tab, "Corner", spot, spot)
    4..=5 => paint(tab, "Eraser", spot, (spot.0, beside.1))
    6 => paint(tab, "Pile lawn", beside, beside)
    else => paint(tab, "Pile lawn", spot, beside)
  }
}

test "through any changes to the map, a stroke goes to the heir of the pile that was picked" {
  set_time_limit(5m)
  seed = each(0..6)
  var dice = random.new(seed)
  tab = open_street(["", "......oo", "oo.oo", "", "========", "", "o.o.o"])
  var standing = piles.find(saved_plan(tab).map), picked = 0
  if seed % 2 == 0 { tab.click("Send to") } else { tab.press("8") }
  if seed >= 3 {
    picked = seed - 3
    tab.click("Pile {piles.letter(picked)}")
  }

  for turn in 0..4 {
    for _ in 0..5 {
      former = copy standing[picked]
      change_map(tab, former, edit dice)
      standing = piles.find(saved_plan(tab).map)
      picked = piles.heir_of(former, standing) else 0
    }

    tab.click("Send to")
    expect tab.is_checked("Pile {piles.letter(picked)}")
    drag_cells(tab, (turn, 4), (turn, 4))
    expect saved_plan(tab).assignments.by_cell[grid.cell_at(turn, 4)] == :pile(picked)
  }
}
