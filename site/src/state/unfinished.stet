// Ends an edit that has been begun and left, so that it comes before whatever is done next. Such an
// edit is either a stroke that's under way, or the text in the field that has the focus.
import browser
import ./painting

// This is for when someone gives a command, presses the map, leaves it, or moves a slider. A
// pointer that's still held hasn't finished its stroke, but one that the keys began looks as if
// it's painted, and so it's kept.
pub fn end_stroke() {
  if painting.under_way?.painter == :keys { painting.finish() } else { painting.cancel() }
}

// A field or the map ends its own edit when it loses the focus. The rest of this file is for the
// two times that the browser doesn't take the focus away: as the page closes, and as a finger
// drags.
action take_focus_away() {
  overlap if running

  control = document.active_element else return

  // Stet keeps or refuses a number at its `change`, and acts on that verdict as the field is left.
  // When code takes the focus, Stet hears the two in the other order, so this sends `change` first.
  if control.matches("[type=number]") {
    _ = await control.dispatch_event(browser.Event("change", bubbles: true))
  }

  control.blur()
}

task end_before_closing {
  loop {
    await Window.wait_for(["beforeunload", "pagehide"])
    take_focus_away()
  }
}

var was_draggable_pressed_last = false

// A mouse takes the focus as it presses, but a finger does so only with a tap. So this takes it at
// any press on what these selectors match. The listener lasts as long as the element whose
// `on.mount` calls this.
pub fn end_before_dragging(draggables: [Text]) {
  selector = draggables.join(", ")
  document.on_pointerdown(event => {
    pressed = closest_to(event, selector)
    @was_draggable_pressed_last = pressed is not none
    if pressed is some(control) and not control.matches(":focus") { take_focus_away() }
  }, capture: true)
}

// Ending an edit at a press may bring a refusal's message up under the finger, whose tap would then
// click Dismiss. A click by the keys has a detail of 0, and is always meant.
pub fn swallow_stray_clicks_on_messages() {
  document.on_click(event => {
    is_on_message = closest_to(event, "#notices") is not none
    if @was_draggable_pressed_last and event.detail > 0 and is_on_message {
      event.stop_propagation()
    }
  }, capture: true)
}

fn closest_to(event: browser.Event, selector: Str) -> Element? {
  event.target?.as<Element>()?.closest(selector)
}
