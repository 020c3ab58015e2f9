// The plan that's being worked on, which is kept in the browser, and its history.
import router
import storage
import extra/undo { History }
import ../example
import ../forecast { Forecast }
import ../plan { Plan }
import ./pick
import ./unreadable

// This area outlasts a crash of the browser.
live slot = storage.slot(
  "plan",
  example.alder_court(),
  from_text: Plan.parse,
  area: :unsent,
  on.outside_change: take_outside_change(),
)

// Earlier versions of the page saved here. Their plan is used until this one has saved its own.
live earlier_slot = storage.slot(
  "plan",
  example.alder_court(),
  from_text: Plan.parse,
  on.outside_change: follow_pick(),
)

live has_saved = @slot.found is not none or @slot.is_unreadable

var history = History<Plan>.new(max_steps: 200)

// A change that's still being made, such as a stroke. It's on show, but isn't saved.
var draft: Plan? = none

// How many truckloads the latest change added. It's negative if that saved some.
var latest_effect = 0

pub live saved = if @has_saved { @slot.value } else { @earlier_slot.value }
live saved_forecast = Forecast(@saved)
pub live forecast = @draft.map(plan => Forecast(plan)) else @saved_forecast

pub live truckloads_added = if @draft is none {
  @latest_effect
} else {
  @forecast.truckloads() - @saved_forecast.truckloads()
}

pub live is_unreadable = if @has_saved { @slot.is_unreadable } else { @earlier_slot.is_unreadable }
pub live can_undo = @history.can_undo()
pub live can_redo = @history.can_redo()

pub fn preview(make_change: fn(edit Plan)) {
  var plan = @saved
  make_change(edit plan)
  @draft = plan
}

pub fn drop_preview() { @draft = none }

// Saves a change, as one step of the history.
pub fn change(make_change: fn(edit Plan)) {
  var plan = latest()
  truckloads_before = @saved_forecast.truckloads()
  @history.change(edit plan, make_change)
  save(plan)
  @latest_effect = @saved_forecast.truckloads() - truckloads_before
}

// This can be undone too, but another neighborhood's truckloads aren't worth comparing.
pub fn open(newcomer: Plan) {
  change(plan => plan = newcomer)
  @latest_effect = 0
}

pub fn undo_change() {
  var plan = latest()
  if @history.undo(edit plan) { save(plan) }
}

pub fn redo_change() {
  var plan = latest()
  if @history.redo(edit plan) { save(plan) }
}

// A tab that was asleep may not have heard of another tab's save.
pub fn latest() -> Plan {
  read_again()
  @saved
}

fn read_again() {
  @slot.read_again()
  unreadable.read_again()
}

task catch_up_on_waking {
  loop {
    await Window.wait_for(["visibilitychange", "focus"])
    read_again()
  }
}

task guard_unsaved_work {
  run while @slot.has_failed

  await router.ask_before_leaving("Your plan couldn’t be saved. Leave anyway?")
}

fn save(plan: Plan) {
  @draft = none
  @latest_effect = 0
  if @is_unreadable { unreadable.set_aside() }
  @slot.set(plan)
  follow_pick()
}

// Another tab has changed the plan, and Undo here would erase its work.
fn take_outside_change() {
  @history.clear()
  @latest_effect = 0
  @draft = none
  follow_pick()
}

fn follow_pick() { pick.follow(@saved.map) }
