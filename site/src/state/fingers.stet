// The fingers that are on the map.
import browser

// Where each one is in the window, by its pointer's id.
var places = Map<Int, (F64, F64)>()

// A pinch lasts from a second finger's landing until every finger has lifted.
pub var are_pinching = false
pub live are_down = not @places.is_empty()

pub fn has(pointer: Int) -> Bool { @places.has(pointer) }

pub fn land(event: PointerEvent) { @places[event.id] = (event.client_x, event.client_y) }

pub fn begin_pinch() { @are_pinching = true }

// This listens to the document, since the map hears no more of a finger that its frame has taken
// over. The listeners last as long as the task does.
task follow {
  document.on_pointermove(event => {
    if has(event.pointer_id) { @places[event.pointer_id] = (event.client_x, event.client_y) }
  })

  document.on_pointerup(event => lift(event.pointer_id))
  document.on_pointercancel(event => lift(event.pointer_id))
  await until false
}

fn lift(pointer: Int) {
  @places.retain((other, _) => other != pointer)
  if not @are_down { @are_pinching = false }
}

// The frame follows only the fingers that it has heard land, and a painting tool keeps the first
// from it. This has them land again, where they are now.
pub fn land_again() {
  for pointer, (x, y) in @places { send_press(pointer, x, y) }
}

// Sending any event counts as Navigation in `stet review`, since it could be a click on a link.
action send_press(pointer: Int, x: F64, y: F64) {
  overlap if running

  map = document.query_selector(".map") else return
  press = browser.PointerEvent(
    "pointerdown",
    bubbles: true,
    pointer_type: "touch",
    pointer_id: pointer,
    client_x: x,
    client_y: y,
  )

  _ = await map.dispatch_event(press)
}
