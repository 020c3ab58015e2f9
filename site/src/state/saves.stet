// Keeps the plan in the browser, where other tabs and earlier versions of the page keep it too.
import router
import storage
import ../example
import ../plan { Plan }
import ./save_places { area, earlier_area, key }
import ./unreadable

// `on.change` runs after every save that it hears of, whoever made it. If that was another tab of
// this version of the page, `on.outside_change` runs first.
pub helper saved_plan(on.change, on.outside_change) {
  live slot = storage.slot(
    key,
    example.alder_court(),
    from_text: Plan.parse,
    area: area,
    on.outside_change: take_outside_change(),
  )

  // An earlier version's plan is used until this one has saved its own.
  live earlier_slot = storage.slot(
    key,
    example.alder_court(),
    from_text: Plan.parse,
    area: earlier_area,
    on.outside_change: on.change(),
  )

  live has_saved = @slot.found is not none or @slot.is_unreadable

  // It's the example if nothing is saved, or if what's saved can't be read.
  pub live value = if @has_saved { @slot.value } else { @earlier_slot.value }

  pub live is_unreadable = if @has_saved {
    @slot.is_unreadable
  } else {
    @earlier_slot.is_unreadable
  }

  pub fn set(plan: Plan) {
    if @is_unreadable { unreadable.set_aside() }
    @slot.set(plan)
    on.change()
  }

  // A tab that was asleep may not have heard of another tab's save.
  pub fn latest() -> Plan {
    read_again()
    @value
  }

  fn read_again() {
    @slot.read_again()
    unreadable.read_again()
  }

  fn take_outside_change() {
    on.outside_change()
    on.change()
  }

  task catch_up_on_waking {
    loop {
      await Window.wait_for(["visibilitychange", "focus"])
      read_again()
    }
  }

  task guard_unsaved_work {
    run while @slot.has_failed

    await router.ask_before_leaving("Your plan couldn’t be saved. Leave anyway?")
  }
}
