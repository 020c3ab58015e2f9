import ./example
import ./helpers { small_plan }
import ./neighborhood { Square }
import ./scramble { assigned_plan, scrambled_plan }

test "a plan reads back as it was saved" {
  expect Plan.parse(json.encode(example.alder_court())) == example.alder_court()
}

test "a scrambled plan reads back as it was saved" (seed: u32, name: Text) {
  plan = Plan { ..assigned_plan(seed), name }
  expect Plan.parse(json.encode(plan)) == plan
}

test "a damaged plan is refused" {
  (good, bad) = each(
    (`"id":2`, `"id":1`),
    (`{"storm":4}`, `{"storm":-4}`),
    (`{"thaw":30}`, `{"thaw":130}`),
    (`"truck_yards":14`, `"truck_yards":0`),
    (`"truck_yards":14`, `"truck_yards":null`),
    ("XX", "??"),
  )
  saved = json.encode(example.alder_court())
  expect Plan.parse(saved.replace(good, bad)) is none
}

test "a plan is refused for a name that the page doesn't know, or one that's given twice" {
  (beside, extra) = each(
    (`"winter":`, `"asignments":[],`),
    (`"pile_feet":`, `"pile_foot":3,`),
    (`"pile_feet":`, `"pile_feet":3,`),
    (`"id":2`, `"inches":9,`),
  )
  saved = json.encode(example.alder_court())
  expect Plan.parse(saved.replace(beside, extra + beside)) is none
}

test "a plan is refused unless its push past the curb is one of the four" {
  feet = each("15", "40", "-10", "1", "10.5", "null", `"10"`)
  saved = json.encode(example.alder_court())
  expect Plan.parse(saved.replace(`"curb_feet":0`, "\"curb_feet\":{feet}")) is none
}

const assigned = small_plan(["o==!=o"], [], to: [".Bt"])

test "assignments are saved by column, row and letter" {
  saved = json.encode(assigned)
  expect saved.ends_with(
    `"assignments":[{"column":2,"row":1,"to":"B"},{"column":3,"row":1,"to":"trucks"}]}`
  )
  expect Plan.parse(saved) == assigned
}

test "a plan is refused unless each assignment is of a plowed cell of its own" {
  // These are off the map, on a pile, taken already, under a hydrant, on lawn and off the map.
  column = each(0, 1, 2, 4, 7, 49)
  expect Plan.parse(json.encode(assigned).replace(`"column":3`, "\"column\":{column}")) is none
}

test "a plan is refused if it assigns to a pile that isn't there" {
  name = each(`"C"`, `"AB"`, `"b"`, `""`, `"truck"`, "1", "null")
  expect Plan.parse(json.encode(assigned).replace(`"B"`, name)) is none
}

test "a file opens only if it has every one of its lines, but for the push past the curb" (
  seed: u32,
) {
  set_time_limit(120s)

  // An empty list of assignments is one line, which an older plan rightly lacks.
  var plan = scrambled_plan(seed)
  plan.map.squares[0] = Square { ground: :pavement }
  plan.assignments.by_cell[0] = :trucks
  lines = json.pretty(json.encode(plan)).lines().map(line => "{line.trim()}")
  expect Plan.parse(lines.join("")) is not none
  plan.equipment.curb_feet = 0
  for lost in 0..lines.size {
    rest = lines[..lost].join("") + lines[lost + 1..].join("")
    expected = if lines[lost].starts_with(`"curb_feet"`) { some(plan) } else { none }
    expect Plan.parse(rest.replace(",]", "]").replace(`,}`, `}`)) == expected
  }
}

test "nothing is made up for a character that's missing" {
  saved = json.encode(example.alder_court())
  for lost in 0..saved.size {
    rest = concat([saved.bytes[..lost], saved.bytes[lost + 1..]]).utf8_lossy()
    if Plan.parse(rest) is some(plan) { expect json.encode(plan) == rest }
  }
}

test "an event with no name is numbered among its kind" {
  var plan = example.alder_court()
  plan.add_event(:thaw(10))
  plan.add_event(:storm(1))
  expect [9, 10, 11].map(stage => plan.stage_name(stage)) == ["Last gasp", "Thaw 4", "Storm 7"]
}

test "a full winter takes no more events" {
  var plan = example.alder_court()
  plan.remove_event(3)
  for _ in 0..60 { plan.add_event(:storm(1)) }
  expect plan.winter.size == 50
}
