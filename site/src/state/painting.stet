// The tool in hand, and the stroke that's being made with it.
import ../brush { Shape, Stroke, Tool }
import ../grid { Cell }
import ./desk
import ./playback

pub var tool = Tool.look
pub var shape = Shape.box
pub var stroke: Stroke? = none

// The cell that the pointer or the arrow keys are on.
pub var cursor: Cell? = none

pub fn choose_tool(choice: Tool) {
  cancel()
  @tool = choice
}

pub fn choose_shape(choice: Shape) {
  cancel()
  @shape = choice
}

pub fn move_to(cell: Cell) {
  if @cursor == cell { return }
  @cursor = cell
  if edit @stroke is some(current) { current.move_to(cell) }
  preview()
}

pub fn leave() {
  if @stroke is none { @cursor = none }
}

pub fn begin() {
  start = @cursor else return
  if @tool == :look { return }

  // Painting can move the first overflow, and the map shouldn't jump to it under the brush.
  playback.show(playback.stage)
  @stroke = Stroke(@tool, @shape, start)
  preview()
}

pub fn finish() {
  finished = @stroke.take() else return
  desk.change(plan => finished.paint(edit plan.map))
}

// If there's no stroke, any preview is a slider's.
pub fn cancel() {
  if @stroke.take() is not none { desk.drop_preview() }
}

fn preview() {
  current = @stroke else return
  desk.preview(plan => current.paint(edit plan.map))
}
