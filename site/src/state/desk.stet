// The plan that's being worked on: its history, the preview of a change, and that change's effect.
import extra/undo { History }
import ../forecast { Forecast }
import ../plan { Plan }
import ./pick
import ./saves

live store =
  saves.saved_plan(on.change: pick.follow(@saved.map), on.outside_change: take_outside_change())

var history = History<Plan>.new(max_steps: 200)

// A change that's still being made, such as a stroke. It's on show, but isn't saved.
var draft: Plan? = none

// How many truckloads the latest change added. It's negative if that saved some.
var latest_effect = 0

pub live saved = @store.value
live saved_forecast = Forecast(@saved)
pub live forecast = @draft.map(plan => Forecast(plan)) else @saved_forecast

pub live truckloads_added = if @draft is none {
  @latest_effect
} else {
  @forecast.truckloads() - @saved_forecast.truckloads()
}

pub live is_unreadable = @store.is_unreadable
pub live can_undo = @history.can_undo()
pub live can_redo = @history.can_redo()

pub fn preview(make_change: fn(edit Plan)) {
  var plan = @saved
  make_change(edit plan)
  @draft = plan
}

pub fn drop_preview() { @draft = none }

// Saves a change, as one step of the history.
pub fn change(make_change: fn(edit Plan)) {
  var plan = latest()
  truckloads_before = @saved_forecast.truckloads()
  @history.change(edit plan, make_change)
  save(plan)
  @latest_effect = @saved_forecast.truckloads() - truckloads_before
}

// This can be undone too, but another neighborhood's truckloads aren't worth comparing.
pub fn open(newcomer: Plan) {
  change(plan => plan = newcomer)
  @latest_effect = 0
}

pub fn undo_change() {
  var plan = latest()
  if @history.undo(edit plan) { save(plan) }
}

pub fn redo_change() {
  var plan = latest()
  if @history.redo(edit plan) { save(plan) }
}

// The saved plan, even if this tab hadn't yet heard of the latest save.
pub fn latest() -> Plan { @store.latest() }

fn save(plan: Plan) {
  @draft = none
  @latest_effect = 0
  @store.set(plan)
}

// Another tab has changed the plan, and Undo here would erase its work.
fn take_outside_change() {
  @history.clear()
  @latest_effect = 0
  @draft = none
}
