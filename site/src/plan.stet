// All that the secretary decides. This is what's saved, and everything else is worked out from it.
import json { Json }
import ./assignments { Assignments }
import ./equipment { Equipment }
import ./neighborhood { Neighborhood }
import ./weather { Weather }

// That's more than two a week from November to March, and keeps a forecast quick.
pub const max_events = 50

pub data Event { key id: Int, name: Text, weather: Weather }

pub data Plan {
  name: Text,
  map: Neighborhood,
  winter: List<Event>,
  equipment: Equipment,
  assignments: Assignments = Assignments(),
} where winter.size <= max_events

pub Plan is Json

// What a saved plan has to give, where Equipment would put in a default. Older plans have no
// curb_feet, so that one may be left out.
data RequiredSettings { pile_feet: Int, push_feet: Int, truck_yards: Int, load_dollars: Int }
data Required is Json { equipment: RequiredSettings }

// Reads a saved plan, which someone may have edited by hand. A name that isn't known may be a
// misspelling, so it's never skipped.
pub fn Plan.parse(text: Str) -> Plan? {
  claim if result is some(opened) { opened.assignments.suit(opened.map) }

  if json.try_decode<Required>(text) is none { return none }
  plan = json.decode_strict<Plan>(text) catch _ { return none }
  ids = Set.of(plan.winter.map(event => event.id))
  if ids.size == plan.winter.size and plan.assignments.suit(plan.map) { plan } else { none }
}

pub fn Plan.title(self) -> Text {
  if @name.is_blank() { "Our neighborhood" } else { @name.trim() }
}

// What to call a stage of the winter. Stage 0 comes before the first event.
pub fn Plan.stage_name(self, stage: Int) -> Text {
  if stage == 0 { return "Before the snow" }
  event = @winter[stage - 1]
  if not event.name.is_blank() { return event.name.trim() }
  kind = event.weather.kind()
  "{kind} {@winter[..stage].count(other => other.weather.kind() == kind)}"
}

// Does nothing if the winter is full.
pub fn Plan.add_event(edit self, weather: Weather) {
  if @winter.size == max_events { return }
  var id = 1
  while @winter.any(event => event.id == id) { id += 1 }
  @winter.push(Event { id, name: "", weather })
}

pub fn Plan.remove_event(edit self, id: Int) { @winter.retain(event => event.id != id) }

pub fn Plan.rename_event(edit self, id: Int, name: Str) {
  if @winter.find_where(event => event.id == id) is some(at) { @winter[at].name = name }
}

pub fn Plan.set_weather(edit self, id: Int, weather: Weather) {
  if @winter.find_where(event => event.id == id) is some(at) { @winter[at].weather = weather }
}
