// What each tool does to the plan, and which cells a stroke covers.
import ./destinations { Pick }
import ./grid { Cell, cell_at, column_of, row_of }
import ./neighborhood { Square }
import ./piles
import ./plan { Plan }

pub table Tool | label: Str  | hint: Str {
  look         | "Look"      | "Point at the pavement to follow its snow, or pick a tool and paint."
  pavement     | "Pavement"  | "Drag over the streets, driveways and lots that have to be cleared."
  pile_lawn    | "Pile lawn" | "Drag over lawn that can take snow."
  building     | "Building"  | "Drag over houses, garages and anything else that blocks a plow."
  hydrant      | "Hydrant"   | "Click to place a hydrant. No snow is piled within one cell of it."
  corner       | "Corner"    | "Drag over the corners that drivers have to see across."
  eraser       | "Eraser"    | "Takes off a hydrant or a corner. Elsewhere, it leaves plain lawn."
  send_to      | "Send to"   | "Pick where the snow should go, and drag over the pavement."
}

fn Tool.applied_to(self, square: Square) -> Square {
  // Only the eraser can take away a hydrant, or let snow onto a corner.
  claim if self != :eraser and square.has_hydrant { result.has_hydrant }
  claim if self != :eraser and square.is_corner { result.is_corner }

  match self {
    :look | :send_to => square
    :pavement => Square { ..square, ground: :pavement }
    :pile_lawn => Square { ..square, ground: :pile_lawn }
    :building => Square { ..square, ground: :building }
    :hydrant => Square { ..square, has_hydrant: true }
    :corner => Square { ..square, is_corner: true }
    :eraser if square.has_hydrant => Square { ..square, has_hydrant: false }
    :eraser if square.is_corner => Square { ..square, is_corner: false }
    :eraser => Square {}
  }
}

// Neither mark disturbs the other or the ground, and the eraser takes them off one at a time.
pub proof fn marks_are_layers(square: Square) {
  spec with_hydrant = Tool.hydrant.applied_to(square)
  spec with_corner = Tool.corner.applied_to(square)
  claim if not square.has_hydrant { Tool.eraser.applied_to(with_hydrant) == square }
  claim if not square.has_hydrant and not square.is_corner {
    Tool.eraser.applied_to(with_corner) == square
  }

  claim Tool.corner.applied_to(with_hydrant) == Tool.hydrant.applied_to(with_corner)
}

pub table Shape | label: Str {
  box           | "Box"
  freehand      | "Freehand"
}

// What a stroke does to its cells. Send to assigns them, and the other tools paint.
pub type Job = paint(Tool) | assign(Pick)

pub type Stroke { job: Job, shape: Shape, start: Cell, end: Cell, pub readonly cells: List<Cell> }

pub fn Stroke.new(job: Job, shape: Shape, start: Cell) -> Stroke {
  Stroke { job, shape, start, end: start, cells: [start] }
}

pub fn Stroke.move_to(edit self, cell: Cell) {
  if @job == :paint(:hydrant) {
    @cells = [cell]
  } else if @shape == :box {
    @cells = box_between(@start, cell)
  } else {
    @cells += line_between(@end, cell).filter(passed => not @cells.has(passed))
  }

  @end = cell
}

// Returns how many cells lost their assignment because the stroke did away with its pile.
pub fn Stroke.apply(self, edit plan: Plan) -> ignorable Int {
  // No stroke leaves a plan that would be refused the next time it's opened.
  claim if old plan.assignments.suit(plan.map) { plan.assignments.suit(plan.map) }

  match @job {
    :paint(tool) => @paint(tool, edit plan)
    :assign(pick) => {
      @assign(pick, edit plan)
      0
    }
  }
}

fn Stroke.paint(self, tool: Tool, edit plan: Plan) -> Int {
  before = copy plan.map
  for cell in @cells {
    plan.map.squares[cell] = tool.applied_to(plan.map.squares[cell])
  }

  plan.assignments.carry_over(before, plan.map)
}

fn Stroke.assign(self, pick: Pick, edit plan: Plan) {
  match pick {
    :nearest => plan.assignments.assign(@cells, none, plan.map)
    :trucks => plan.assignments.assign(@cells, :trucks, plan.map)
    :pile(cells) => if piles.heir_of(cells, piles.find(plan.map)) is some(pile) {
      plan.assignments.assign(@cells, :pile(pile), plan.map)
    }
  }
}

fn box_between(a: Cell, b: Cell) -> List<Cell> {
  var cells = List<Cell>()
  for row in min(row_of(a), row_of(b))..=max(row_of(a), row_of(b)) {
    for column in min(column_of(a), column_of(b))..=max(column_of(a), column_of(b)) {
      cells.push(cell_at(column, row))
    }
  }

  cells
}

// Each cell shares a side with the one before, so that a plow can follow a slanting street.
fn line_between(from: Cell, to: Cell) -> List<Cell> {
  (across, down) = (column_of(to) - column_of(from), row_of(to) - row_of(from))
  var cells: List<Cell> = [from], x = 0, y = 0
  while x != across or y != down {
    crosses_column_first = (2 * x.abs() + 1) * down.abs() < (2 * y.abs() + 1) * across.abs()
    if crosses_column_first { x += across.clamp(-1, 1) } else { y += down.clamp(-1, 1) }
    cells.push(cell_at(column_of(from) + x, row_of(from) + y))
  }

  cells
}
