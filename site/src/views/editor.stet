// The map that's painted on, by a pointer or by the keys.
import extra/zoomable { Zoom, Zoomable }
import ../grid { Cell }
import ../inspection { inspect }
import ../shapes
import ../state/desk
import ../state/map_holder
import ../state/painting
import ../state/playback
import ../state/unfinished
import ../wording
import ./assigned { AssignedCells }
import ./legend { Legend }
import ./map { Map }
import ./pick_buttons { PickButtons }
import ./snowfall { Snowfall }

pub view Editor() {
  var zoom = Zoom()

  live hint = wording.hint(painting.tool, desk.forecast.plan.equipment)
  live inspected = if painting.tool == :look { painting.cursor } else { none }
  live inspection = @inspected.map(cell => inspect(desk.forecast, playback.stage, cell))

  fn press(event: PointerEvent) {
    if event.button != 0 { return }
    map_holder.press(event, cell_under(event))

    // The frame would take a press that it heard for the start of a pan.
    if map_holder.may_paint { event.stop_propagation() }
  }

  fn press_key(event: KeyEvent) {
    if event.ctrl or event.meta or event.alt { return }
    match event.key {
      "ArrowLeft" => step_cursor(-1, 0)
      "ArrowRight" => step_cursor(1, 0)
      "ArrowUp" => step_cursor(0, -1)
      "ArrowDown" => step_cursor(0, 1)
      " " | "Enter" if event.repeat => {}
      " " | "Enter" => map_holder.press_space()
      else => return
    }

    if painting.cursor is some(cell) { @zoom = panned_to_show(cell, @zoom) }
    event.prevent_default()
    event.stop_propagation()
  }

  <Zoomable label="Map frame" zoom={edit @zoom} most={4.0} class="frame">
    <Map
      forecast={desk.forecast}
      stage={playback.stage}
      role="application"
      aria-label="Neighborhood map"
      aria-description="The arrow keys move the cursor. Space starts and ends a stroke."
      tabindex="0"
      class={if painting.tool == :look { "looking" } else { "painting" }}
      on.pointerdown={press(event)}
      on.pointermove={map_holder.move(event.id, cell_under(event))}
      on.pointerup={map_holder.release(event.id)}
      on.pointercancel={map_holder.cancel(event.id)}
      on.pointerleave={if not event.touch { painting.leave() }}
      on.dblclick={if painting.tool != :look { event.stop_propagation() }}
      on.keydown={press_key(event)}
      on.blur={unfinished.end_stroke()}
    >
      if @inspection is some(found) { <Routes paths={found.paths}/> }
      if painting.tool == :send_to { <AssignedCells layout={desk.forecast.layout}/> }
      if playback.is_snowing { <Snowfall/> }
      <Cursor/>
    </Map>
  </Zoomable>
  <div class="caption">
    <p class="hint" aria-live="polite">
      if @inspection is some(found) { {found.sentence} } else { {@hint} }
    </p>
    <Legend/>
  </div>

  // Above the map, these would move it from under the pointer whenever a key changed the tool.
  if painting.tool == :send_to { <PickButtons/> }
}

view Routes(paths: [List<Cell>]) {
  live lines = paths.map(path => shapes.line_through(path)).join("")

  <path class="route-edge" d={@lines}/>
  <path class="route" d={@lines}/>
}

view Cursor() {
  if painting.under_way?.stroke is some(stroke) {
    <path class="stroke" d={shapes.area(stroke.cells)}/>
  }
  if painting.cursor is some(cell) { <path class="cursor" d={shapes.area([cell])}/> }
}

// A drag that leaves the map stays on its edge.
fn cell_under(event: PointerEvent) -> Cell {
  column = (event.x / event.width * F64(grid.columns)).floor().to_int_clamped(0, grid.columns - 1)
  row = (event.y / event.height * F64(grid.rows)).floor().to_int_clamped(0, grid.rows - 1)
  grid.cell_at(column, row)
}

// Pans no further than it takes to have the whole cell in the frame.
fn panned_to_show(cell: Cell, zoom: Zoom) -> Zoom {
  Zoom(
    scale: zoom.scale,
    x: middle_showing(grid.column_of(cell), grid.columns, zoom.x, zoom.scale),
    y: middle_showing(grid.row_of(cell), grid.rows, zoom.y, zoom.scale),
  )
}

// The frame's middle is measured from 0 to 1, along a side of the map that has `count` cells.
fn middle_showing(index: Int, count: Int, middle: F64, scale: F64) -> F64 {
  reach = 0.5 / scale
  middle.clamp(F64(index + 1) / F64(count) - reach, F64(index) / F64(count) + reach)
}

fn step_cursor(across: Int, down: Int) {
  from = painting.cursor else grid.cell_at(grid.columns / 2, grid.rows / 2)
  column = (grid.column_of(from) + across).clamp(0, grid.columns - 1)
  row = (grid.row_of(from) + down).clamp(0, grid.rows - 1)
  painting.move_to(grid.cell_at(column, row))
}
