// The tool in hand, and the stroke that's being made with it.
import widgets/toasts
import ../brush { Job, Shape, Stroke, Tool }
import ../grid { Cell }
import ../wording
import ./desk
import ./pick
import ./playback

pub type Painter = keys | pointer(Int)
pub data UnderWay { stroke: Stroke, painter: Painter }

pub var tool = Tool.look
pub var shape = Shape.box
pub var under_way: UnderWay? = none

// The cell that the pointer or the arrow keys are on.
pub var cursor: Cell? = none

pub fn choose_tool(chosen: Tool) {
  @tool = chosen
  if chosen == :send_to { pick.show(desk.saved.map) }
}

pub fn choose_shape(chosen: Shape) { @shape = chosen }

pub fn move_to(cell: Cell) {
  if @cursor == cell { return }
  @cursor = cell
  if edit @under_way is some(current) { current.stroke.move_to(cell) }
  preview()
}

pub fn leave() {
  if @under_way is none { @cursor = none }
}

// map_holder.stet decides who may begin a stroke.
pub fn begin(painter: Painter) {
  start = @cursor else return

  // Painting can move the first overflow, and the map shouldn't jump to it under the brush.
  playback.show(playback.stage)
  @under_way = UnderWay { stroke: Stroke(job(), @shape, start), painter }
  preview()
}

fn job() -> Job {
  if @tool != :send_to { return :paint(@tool) }
  :assign(pick.picked else panic("choosing Send to always picks something"))
}

pub fn finish() {
  finished = @under_way.take() else return
  var dropped = 0
  desk.change(plan => dropped = finished.stroke.apply(edit plan))
  if dropped > 0 {
    toasts.show(wording.dropped(dropped), kind: :warning, duration: 10s)
  }
}

// If there's no stroke, any preview is a slider's.
pub fn cancel() {
  if @under_way.take() is not none { desk.drop_preview() }
}

fn preview() {
  current = @under_way else return
  desk.preview(plan => current.stroke.apply(edit plan))
}
