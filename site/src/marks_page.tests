import test_tabs { css, open_tab }
import ./helpers { drawn }
import ./page_helpers {
  loads, look_at, open_file, open_street, paint, save_as_file, saved_plan, send, text_of,
}

with test_tabs

const corners: List<Text> = ["xxx", "xxx", "==="]
const all_hauled = "30 units cleared so far = 0 piled + 0 melted + 30 hauled"

test "the eraser takes off the hydrant, then the corner, then the ground" {
  tab = open_street(corners)
  paint(tab, "Hydrant", (1, 1), (1, 1))
  expect tab.count(css(".map .hydrant")) == 1
  expect look_at(tab, 1, 1) == "A hydrant, which stays clear."
  paint(tab, "Eraser", (1, 1), (1, 1))
  expect text_of(tab, ".balance") == all_hauled and loads(tab) == ""
  expect saved_plan(tab).map == drawn(corners) and tab.count(css(".map .hydrant")) == 0
  paint(tab, "Eraser", (1, 1), (1, 1))
  expect saved_plan(tab).map == drawn(["xxx", "xox", "==="]) and loads(tab) == "30"
  paint(tab, "Eraser", (1, 1), (1, 1))
  expect saved_plan(tab).map == drawn(["xxx", "x.x", "==="])
}

test "a corner that's painted across a hydrant is under it, even after a reload or in a file" {
  set_time_limit(120s)
  var tab = open_street(["ooo", "ooo", "==="])
  paint(tab, "Hydrant", (1, 1), (1, 1))
  paint(tab, "Corner", (0, 0), (2, 1))
  match each("at once", "reloaded", "from a file") {
    "reloaded" => tab.reload()
    "from a file" => {
      file = save_as_file(tab)
      tab = open_tab("/", browser: "neighbor")
      open_file(tab, file)
    }
    else => {}
  }

  paint(tab, "Eraser", (1, 1), (1, 1))
  expect text_of(tab, ".balance") == all_hauled and saved_plan(tab).map == drawn(corners)
}

test "erasing a hydrant from a paved corner opens the street again" {
  tab = open_street(["o.===="])
  tab.type("Push past the curb", "10")
  send(tab, (5, 0), (5, 0), "The trucks")
  for tool in ["Hydrant", "Corner"] { paint(tab, tool, (3, 0), (3, 0)) }
  expect tab.stored(:unsent, "plan")?.contains(`"map":["o.=*==.`) == true
  expect text_of(tab, ".balance") == "30 units cleared so far = 10 piled + 0 melted + 20 hauled"
  expect text_of(tab, ".caution")
    == "100 sq ft of pavement has no pile within a 150 ft push, so its snow is always hauled."
  paint(tab, "Eraser", (3, 0), (3, 0))
  expect tab.stored(:unsent, "plan")?.contains(`"map":["o.=+==.`) == true
  expect text_of(tab, ".balance") == "40 units cleared so far = 30 piled + 0 melted + 10 hauled"
  expect text_of(tab, ".caution") == ""
  expect look_at(tab, 4, 0) == "From here: 10 in to pile A (40 ft)."
}
