// The Plan menu, and which saved plans open, whether from a file or from the browser.
import json
import test_tabs { css, open_tab }
import ./example
import ./helpers { drawn, sent, small_plan }
import ./page_helpers {
  drag_cells, open_file, open_lane, open_plan, save_as_file, saved_plan, send, set_pile_back,
  text_of, totals,
}
import ./sketch

with test_tabs

test "a saved file opens on a neighbor's computer" {
  mine = open_lane()
  file = save_as_file(mine)
  expect mine.downloads()[0].name == "Test Lane snow plan.json"

  theirs = open_tab("/", browser: "neighbor")
  open_file(theirs, file)
  expect saved_plan(theirs) == saved_plan(mine)
}

test "a file that isn't a plan changes nothing" {
  tab = open_lane()
  tab.add_file("dues.json", "application/json", `{"name": "Dues"}`.bytes)
  tab.click("Plan")
  tab.click("Open a file…")
  tab.drop_files(css(".drop-zone"), ["dues.json"])
  expect tab.is_visible("That file isn’t a snow plan. Yours hasn’t changed.")
  expect saved_plan(tab).name == "Test Lane"
}

test "a plan's name is trimmed for its file and the contractor's map, and a blank one is filled in" {
  (typed, title) = each(("   ", "Our neighborhood"), (" Elm Row ", "Elm Row"))
  tab = open_lane()
  tab.type("Neighborhood", typed)
  _ = save_as_file(tab)
  expect tab.downloads()[0].name == "{title} snow plan.json"
  tab.click("Contractor’s map")
  expect text_of(tab, ".sheet h2") == "{title}: where the snow goes"
}

// A misspelled pile height, no pile height, only the first 17 rows, and a row of 47 cells.
fn damaged_copies(example_file: Str) -> List<Text> {
  rows = sketch.write(example.alder_court().map).map(row => "\"{row}\"")
  between_rows = ",\n    "
  [
    example_file.replace(`"pile_feet": 6`, `"pile_foot": 3`),
    example_file.replace(`"pile_feet": 6,`, ""),
    example_file.replace(rows.join(between_rows), rows[..17].join(between_rows)),
    example_file.replace(rows[9], rows[9].replace("H.", "H")),
  ]
}

test "a file that lacks a setting or part of its map is refused, and changes nothing" {
  set_time_limit(120s)
  tab = open_tab("/")
  damaged = each(damaged_copies(save_as_file(tab)))
  tab.click("Add a thaw")
  before = saved_plan(tab)
  open_file(tab, damaged)
  expect tab.is_visible("That file isn’t a snow plan. Yours hasn’t changed.")
  tab.click("Close")
  expect saved_plan(tab) == before
  expect totals(tab) == "5 | $900 | 49 in"
}

test "a browser's save that lacks a setting or part of its map is refused" {
  set_time_limit(120s)
  tab = open_tab("/")
  tab.store(:unsent, "plan", each(damaged_copies(save_as_file(tab))))
  tab.reload()
  expect tab.is_visible("The plan that this browser saved can’t be read, so this is the example.")
  expect totals(tab) == "5 | $900 | 49 in"
}

test "a file opens with the pile height that it gives" {
  (feet, expected) = each((3, "34 | $6,120 | 49 in"), (6, "5 | $900 | 49 in"))
  tab = open_tab("/")
  open_file(tab, save_as_file(tab).replace(`"pile_feet": 6`, "\"pile_feet\": {feet}"))
  expect saved_plan(tab).equipment.pile_feet == feet
  expect totals(tab) == expected
}

test "a file replaces someone's own plan only once they agree" {
  tab = open_lane()
  for (answer, name) in [("Cancel", "Test Lane"), ("Replace", "Alder Court")] {
    open_file(tab, json.encode(example.alder_court()))
    tab.click(answer)
    expect tab.value("Neighborhood") == name
  }
}

test "a blank map keeps the winter, is ready to paint, and can be undone" {
  tab = open_lane()
  tab.click("Plan")
  tab.click("Start a blank map")
  tab.click("Replace")
  expect totals(tab) == "0 | $0 | 24 in"
  drag_cells(tab, (0, 0), (1, 0))
  expect tab.is_visible("The snow has nowhere to go")
  for _ in 0..2 { tab.click("Undo") }
  expect saved_plan(tab).map == drawn(["o====oo"])
}

test "a blank map has no assignments, and undo brings them back" {
  plan = small_plan(["o====o"], [:storm(10)], to: [".Bt"])
  tab = open_plan(plan)
  for target in ["Plan", "Start a blank map", "Replace"] { tab.click(target) }
  expect saved_plan(tab).assignments == sent([])
  tab.click("Undo")
  expect saved_plan(tab) == plan
}

// The example, as the page saved it before there were assignments.
fn older_example() -> Text {
  rows = json.encode(sketch.write(example.alder_court().map))
  `{"name":"Alder Court","map":`
    + rows
    + `,"winter":[`
    + `{"id":1,"name":"First snow","weather":{"storm":4}},`
    + `{"id":2,"name":"Holiday storm","weather":{"storm":8}},`
    + `{"id":3,"name":"January thaw","weather":{"thaw":30}},`
    + `{"id":4,"name":"Clipper","weather":{"storm":5}},`
    + `{"id":5,"name":"Nor’easter","weather":{"storm":14}},`
    + `{"id":6,"name":"Mild week","weather":{"thaw":15}},`
    + `{"id":7,"name":"Blizzard","weather":{"storm":12}},`
    + `{"id":8,"name":"March thaw","weather":{"thaw":40}},`
    + `{"id":9,"name":"Last gasp","weather":{"storm":6}}],`
    + `"equipment":{"pile_feet":6,"push_feet":150,"truck_yards":14,"load_dollars":180}}`
}

test "an older plan opens with no assignments and at 0 ft, from a file or the browser" {
  older = older_example().replace(`180}`, each(`180}`, `180},"assignments":[]`))
  tab = open_tab("/")
  tab.click("Add a storm")
  if each(true, false) {
    open_file(tab, json.pretty(older))
    tab.click("Replace")
  } else {
    tab.store(:unsent, "plan", older)
    tab.reload()
  }

  expect saved_plan(tab) == example.alder_court() and not tab.is_visible(css(".alert"))
  expect totals(tab) == "5 | $900 | 49 in" and tab.value("Push past the curb") == "0"
}

test "assignments outlast a reload and a file, but a file with an unknown name is refused" {
  set_time_limit(120s)
  tab = open_tab("/")
  send(tab, (9, 10), (18, 13), "Pile E")
  send(tab, (31, 15), (39, 21), "Pile B")
  plan = saved_plan(tab)
  tab.reload()
  file = save_as_file(tab)
  theirs = open_tab("/", browser: "neighbor")
  open_file(theirs, file)
  expect saved_plan(theirs) == plan and totals(theirs) == "1 | $180 | 49 in"

  for (good, bad) in [
    (`"assignments"`, `"asignments"`),
    (`"pile_feet"`, `"pile_foot": 3, "pile_feet"`),
  ] {
    open_file(tab, file.replace(good, bad))
    expect tab.is_visible("That file isn’t a snow plan. Yours hasn’t changed.")
    tab.click("Close")
    expect saved_plan(tab) == plan and totals(tab) == "1 | $180 | 49 in"
  }
}

test "the push past the curb outlasts a reload and a file, but a wrong one is refused" {
  set_time_limit(120s)
  expected = "7 | $1,260 | 49 in"
  tab = open_tab("/")
  set_pile_back(tab)
  tab.type("Push past the curb", "10")
  plan = saved_plan(tab)
  tab.reload()
  expect tab.value("Push past the curb") == "10"
  file = save_as_file(tab)
  theirs = open_tab("/", browser: "neighbor")
  open_file(theirs, file)
  expect saved_plan(theirs) == plan and totals(theirs) == expected

  for bad in [`"curb_feet": 15`, `"curb_feet": 40`, `"curb_feet": -10`, `"curb_foot": 10`] {
    open_file(tab, file.replace(`"curb_feet": 10`, bad))
    expect tab.is_visible("That file isn’t a snow plan. Yours hasn’t changed.")
    tab.click("Close")
    expect saved_plan(tab) == plan and totals(tab) == expected
  }
}
