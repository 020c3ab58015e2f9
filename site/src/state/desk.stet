// The plan that's being worked on, which is kept in the browser, and its history.
import storage
import extra/undo { History }
import ../example
import ../forecast { Forecast }
import ../plan { Plan }

live slot = storage.slot(
  "plan",
  example.alder_court(),
  from_text: Plan.parse,
  on.outside_change: forget_history(),
)

var history = History<Plan>.new(max_steps: 200)

// A change that's still being made, such as a stroke. It's on show, but isn't saved.
var draft: Plan? = none

pub live saved = @slot.value
pub live forecast = Forecast(@draft else @saved)
pub live is_unreadable = @slot.is_unreadable
pub live can_undo = @history.can_undo()
pub live can_redo = @history.can_redo()

pub fn preview(make_change: fn(edit Plan)) {
  var plan = @saved
  make_change(edit plan)
  @draft = plan
}

pub fn drop_preview() { @draft = none }

// Saves a change, as one step of the history.
pub fn change(make_change: fn(edit Plan)) {
  var plan = latest()
  @history.change(edit plan, make_change)
  save(plan)
}

pub fn undo_change() {
  var plan = latest()
  if @history.undo(edit plan) { save(plan) }
}

pub fn redo_change() {
  var plan = latest()
  if @history.redo(edit plan) { save(plan) }
}

// A tab that was asleep may not have heard of another tab's save.
fn latest() -> Plan {
  @slot.read_again()
  @saved
}

fn save(plan: Plan) {
  @draft = none
  @slot.set(plan)
}

// Another tab has changed the plan, and Undo here would erase its work.
fn forget_history() {
  @history.clear()
  @draft = none
}
