// Who has the map. A stroke belongs to the keys or the one pointer that began it, and a pinch keeps
// everyone from painting. The editor reports each press, move and release here.
import browser
import ../grid { Cell }
import ./painting { Painter }
import ./unfinished

// Where each finger on the map is in the window, by its pointer's id.
var fingers = Map<Int, (F64, F64)>()

// A pinch lasts from a second finger's landing until every finger has lifted.
var is_pinching = false

// Whether a press is for the brush. If it isn't, it's for the frame, which pans and zooms.
pub live may_paint = painting.tool != :look and not @is_pinching

pub fn press(event: PointerEvent, cell: Cell) {
  if event.touch { land_finger(event) }

  // A pointer takes over from the keys, but not from another pointer, except by a pinch.
  if painting_pointer() is some(other) and other != event.id and not @is_pinching { return }
  unfinished.end_stroke()
  painting.move_to(cell)
  begin(:pointer(event.id))
}

pub fn move(pointer: Int, cell: Cell) {
  if painting.under_way is none or painting_pointer() == pointer { painting.move_to(cell) }
}

pub fn release(pointer: Int) {
  if painting_pointer() == pointer { painting.finish() }
}

pub fn cancel(pointer: Int) {
  if painting_pointer() == pointer { painting.cancel() }
}

// Space or Enter begins a stroke, or finishes the one that's under way, whoever began it.
pub fn press_space() {
  if painting.under_way is none { begin(:keys) } else { painting.finish() }
}

fn begin(painter: Painter) {
  if @may_paint { painting.begin(painter) }
}

fn painting_pointer() -> Int? {
  some(:pointer(id)) = painting.under_way?.painter else return none
  id
}

fn land_finger(event: PointerEvent) {
  // A hand may rest on the map while a pen or a mouse paints.
  is_resting = painting_pointer() is some(pointer) and not @fingers.has(pointer)
  if not @fingers.is_empty() and not @is_pinching and not is_resting { begin_pinch() }
  @fingers[event.id] = (event.client_x, event.client_y)
}

// The frame follows only the fingers that it has heard land, and a painting tool has kept the first
// from it. So they land again, where they are now.
fn begin_pinch() {
  @is_pinching = true
  if painting.tool == :look { return }
  for pointer, (x, y) in @fingers { send_press(pointer, x, y) }
}

// Sending any event counts as Navigation in `stet review`, since it could be a click on a link.
action send_press(pointer: Int, x: F64, y: F64) {
  overlap if running

  map = document.query_selector(".map") else return
  landing = browser.PointerEvent(
    "pointerdown",
    bubbles: true,
    pointer_type: "touch",
    pointer_id: pointer,
    client_x: x,
    client_y: y,
  )

  _ = await map.dispatch_event(landing)
}

// This listens to the document, since the map hears no more of a finger that its frame has taken
// over. The listeners last as long as the task does.
task follow_fingers {
  document.on_pointermove(event => {
    if @fingers.has(event.pointer_id) {
      @fingers[event.pointer_id] = (event.client_x, event.client_y)
    }
  })

  document.on_pointerup(event => lift_finger(event.pointer_id))
  document.on_pointercancel(event => lift_finger(event.pointer_id))
  await until false
}

fn lift_finger(pointer: Int) {
  @fingers.retain((other, _) => other != pointer)
  if @fingers.is_empty() { @is_pinching = false }
}
