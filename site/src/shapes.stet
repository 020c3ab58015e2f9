// Turns cells into SVG paths. One unit of the drawing is one foot.
import ./grid { Cell, cell_feet }

pub const width = grid.columns * cell_feet
pub const height = grid.rows * cell_feet

pub fn center_x(cell: Cell) -> Int { grid.column_of(cell) * cell_feet + cell_feet / 2 }

pub fn center_y(cell: Cell) -> Int { grid.row_of(cell) * cell_feet + cell_feet / 2 }

// A rectangle of cells, measured in feet.
pub data Block { x: Int, y: Int, width: Int, height: Int }

// Covers the cells with a few rectangles, so that a street is one shape and a house has one roof.
pub fn blocks(cells: [Cell]) -> List<Block> {
  var is_left = List.filled(grid.cell_count, false)
  for cell in cells { is_left[cell] = true }

  var found = List<Block>()
  for cell in cells.sorted() {
    if is_left[cell] { found.push(take_block(edit is_left, cell)) }
  }

  found
}

// Goes as far right as it can from the top left cell, and then as far down.
fn take_block(edit is_left: List<Bool>, corner: Cell) -> Block {
  (left, top) = (grid.column_of(corner), grid.row_of(corner))
  var across = 1, down = 0
  while left + across < grid.columns and is_left[corner + across] { across += 1 }
  while top + down < grid.rows {
    start = grid.cell_at(left, top + down)
    if is_left[start..start + across].has(false) { break }
    is_left[start..start + across].fill(false)
    down += 1
  }

  Block {
    x: left * cell_feet,
    y: top * cell_feet,
    width: across * cell_feet,
    height: down * cell_feet,
  }
}

pub fn area(cells: [Cell]) -> Text {
  blocks(cells).map(it => "M{it.x} {it.y}h{it.width}v{it.height}h-{it.width}z").join("")
}

// The faces of a hipped roof that are turned away from the light: the south one and the east one.
pub fn Block.roof_faces(self) -> (Text, Text) {
  inset = min(@width, @height) / 2
  (right, bottom) = (@x + @width, @y + @height)
  shared_hip = "M{right} {bottom}l-{inset} -{inset}"
  ("{shared_hip}H{@x + inset}L{@x} {bottom}z", "{shared_hip}V{@y + inset}L{right} {@y}z")
}

// An arrowhead in one cell, pointing at the cell beside it.
pub fn arrow(from: Cell, to: Cell) -> Text {
  dx = grid.column_of(to) - grid.column_of(from)
  dy = grid.row_of(to) - grid.row_of(from)
  (x, y) = (center_x(from), center_y(from))
  "M{x - dx - 2 * dy} {y - dy - 2 * dx}L{x + dx} {y + dy}L{x - dx + 2 * dy} {y - dy + 2 * dx}"
}

pub data Point { x: F64, y: F64 }

pub fn center(cell: Cell) -> Point { Point { x: F64(center_x(cell)), y: F64(center_y(cell)) } }

pub fn Point.distance_to(self, other: Point) -> F64 { (@x - other.x).hypot(@y - other.y) }

// The middle of a patch. For one that bends around its middle, it's the nearest cell instead.
pub fn middle(cells: [Cell]) -> Point {
  count = F64(cells.size)
  mean = Point {
    x: cells.sum(it => center(it).x) / count,
    y: cells.sum(it => center(it).y) / count,
  }

  nearest = cells.map(center).min_by(point => point.distance_to(mean)) else panic("no cells")
  if max((nearest.x - mean.x).abs(), (nearest.y - mean.y).abs()) <= 5.0 { mean } else { nearest }
}

pub data Lump { key cell: Cell, at: Point, radius: F64 }

// A pile is drawn as a round lump on each cell. They fill from the middle outward, so the share of
// the lawn that's covered is the share of the capacity that's used.
pub fn lumps(cells: [Cell], share: F64) -> List<Lump> {
  peak = middle(cells)
  var found = List<Lump>()
  for rank, cell in cells.sorted_by(cell => center(cell).distance_to(peak)) {
    fill = (share * F64(cells.size) - F64(rank)).clamp(0.0, 1.0)
    unevenness = F64(cell * cell % 5) * 0.25

    // A lump is wider than its cell, so it leans inward to stay on the lawn.
    Point { x, y } = center(cell)
    at = Point { x: x + (peak.x - x).clamp(-2.0, 2.0), y: y + (peak.y - y).clamp(-2.0, 2.0) }
    found.push(Lump { cell, at, radius: (6.6 + unevenness) * fill.sqrt() })
  }

  found.sorted_by(lump => lump.cell)
}

pub fn line_through(cells: [Cell]) -> Text {
  "M" + cells.map(cell => "{center_x(cell)} {center_y(cell)}").join("L")
}

// A strip that runs beside the cells' arrows. It's shifted both right and down by its offset, so
// that it turns corners without touching them.
pub data Lane { offset: F64, width: F64, is_staggered: Bool }

// Lanes take turns at the two sides of a cell, and narrow if there are more than two.
pub fn Lane.new(number: Int, count: Int) -> Lane {
  arrow_reach = 2.4
  lane_width = min((F64(cell_feet) / 2.0 - arrow_reach) / F64(count.ceil_div(2)), 1.8)
  distance = arrow_reach + lane_width * (F64(number / 2) + 0.7)
  offset = if number % 2 == 0 { distance } else { -distance }
  Lane { offset, width: lane_width, is_staggered: number / 2 % 2 == 1 }
}

pub fn Lane.point_in(self, cell: Cell) -> Point {
  Point { x: center(cell).x + @offset, y: center(cell).y + @offset }
}

fn Point.text(self) -> Text { "{@x.to_fixed(2)} {@y.to_fixed(2)}" }

pub fn Lane.line(self, from: Cell, to: Cell) -> Text {
  "M{@point_in(from).text()}L{@point_in(to).text()}"
}

// A solid arrowhead where the two cells meet. Every other lane has it in the middle of a cell, so
// that neighbors don't overlap.
pub fn Lane.head(self, from: Cell, to: Cell) -> Text {
  dx = F64(grid.column_of(to) - grid.column_of(from))
  dy = F64(grid.row_of(to) - grid.row_of(from))
  along = F64(cell_feet) / 2.0 - (if @is_staggered { 0.0 } else { @offset * (dx + dy) })
  (x, y) = (@point_in(from).x + along * dx, @point_in(from).y + along * dy)
  size = min(1.4 * @width, 2.2)
  corners = [(dx, dy), (dy - dx, dx - dy), (-dx - dy, -dx - dy)]
  "M" + corners.map(it => Point { x: x + size * it.0, y: y + size * it.1 }.text()).join("L") + "z"
}
