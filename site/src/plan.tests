import ./example
import ./scramble { scrambled_plan }

test "a plan reads back as it was saved" {
  expect Plan.parse(json.encode(example.alder_court())) == example.alder_court()
}

test "a scrambled plan reads back as it was saved" (seed: u32) {
  plan = scrambled_plan(seed)
  expect Plan.parse(json.encode(plan)) == plan
}

test "a damaged plan is refused" {
  (good, bad) = each(
    (`"id":2`, `"id":1`),
    (`{"storm":4}`, `{"storm":-4}`),
    (`{"thaw":30}`, `{"thaw":130}`),
    (`"truck_yards":14`, `"truck_yards":0`),
    ("XX", "??"),
  )
  saved = json.encode(example.alder_court())
  expect Plan.parse(saved.replace(good, bad)) is none
}

test "an event with no name is numbered among its kind" {
  var plan = example.alder_court()
  plan.add_event(:thaw(10))
  plan.add_event(:storm(1))
  expect [9, 10, 11].map(stage => plan.stage_name(stage)) == ["Last gasp", "Thaw 4", "Storm 7"]
}

test "a full winter takes no more events" {
  var plan = example.alder_court()
  plan.remove_event(3)
  for _ in 0..60 { plan.add_event(:storm(1)) }
  expect plan.winter.size == 50
}
