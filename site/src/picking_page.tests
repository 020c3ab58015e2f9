import random { Rng }
import test_tabs { BrowserTab }
import ./grid
import ./helpers { sent }
import ./page_helpers { drag_cells, loads, open_street, paint, saved_plan }
import ./piles

with test_tabs

test "a pile that's shown as picked stays picked, whether or not it was clicked" {
  tab = open_street([".....oo", "o======"])
  tab.click("Send to")
  if each(false, true) { tab.click("Pile A") }
  drag_cells(tab, (1, 1), (1, 1))
  paint(tab, "Pile lawn", (2, 0), (2, 0))
  tab.click("Send to")
  expect tab.is_checked("Pile B")
  drag_cells(tab, (2, 1), (2, 1))
  expect saved_plan(tab).assignments == sent(["", ".BB"]) and loads(tab) == "10 50 0"
}

fn change_map(tab: BrowserTab, edit dice: Rng) {
  cell = (dice.below(8), dice.below(3))
  paint(tab, "Pile lawn", cell, cell)
}

test "through any changes to the map, a stroke goes to the heir of the pile that was picked" {
  set_time_limit(5m)
  seed = each(0..6)
  var dice = random.new(seed)
  tab = open_street(["", "......oo", "oo.oo", "", "========"])
  var standing = piles.find(saved_plan(tab).map), picked = 0
  if seed % 2 == 0 { tab.click("Send to") } else { tab.press("8") }
  if seed >= 3 {
    picked = seed - 3
    tab.click("Pile {piles.letter(picked)}")
  }

  for turn in 0..4 {
    for _ in 0..3 {
      change_map(tab, edit dice)
      former = copy standing[picked]
      standing = piles.find(saved_plan(tab).map)
      picked = piles.heir_of(former, standing) else 0
    }

    tab.click("Send to")
    expect tab.is_checked("Pile {piles.letter(picked)}")
    drag_cells(tab, (turn, 4), (turn, 4))
    expect saved_plan(tab).assignments.targets[grid.cell_at(turn, 4)] == :pile(picked)
  }
}
