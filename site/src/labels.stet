// What each pile's label says on the map, and where it goes.
import ./grid { Cell, cell_feet }
import ./ledger { Stock }
import ./neighborhood { Neighborhood }
import ./shapes { Point }

// With its outline, a label is just lower than a cell.
pub const half_height = 4.5
const outline = 0.4

// A gauge would hide all of a pile that has fewer cells.
const cells_for_gauge = 4

pub data Label { words: Text, at: Point, half_width: F64 }

// It's moved in from the map's edge, if that would cut it off.
fn Label.new(words: Str, near: Point) -> Label {
  half_width = F64(4 + 2 * words.size)
  x = near.x.clamp(half_width, F64(shapes.width) - half_width)
  Label { words, at: Point { x, y: near.y }, half_width }
}

fn with_gauge(letter: Str, stock: Stock) -> Text {
  if stock.load == 0 { return letter }
  if stock.has_room() { "{letter} {stock.percent_full()}%" } else { "{letter} full" }
}

pub fn in_middle(letter: Str, stock: Stock, pile: [Cell]) -> Label {
  Label(with_gauge(letter, stock), shapes.middle(pile))
}

// Says as much as there's room for, as near to the pile's middle as it can.
pub fn off_pavement(letter: Str, stock: Stock, pile: [Cell], map: Neighborhood) -> Label {
  middle = shapes.middle(pile)
  centers = pile.map(shapes.center).sorted_by(point => point.distance_to(middle))
  spots = [middle] + centers
  var wordings: List<Text> = [letter]
  if pile.size >= cells_for_gauge { wordings.insert(0, with_gauge(letter, stock)) }
  for words in wordings {
    for spot in spots {
      label = Label(words, spot)
      if not label.covers_pavement(map) { return label }
    }
  }

  // This one fits inside a cell.
  Label { words: letter, at: centers[0], half_width: half_height }
}

fn Label.covers_pavement(self, map: Neighborhood) -> Bool {
  (left, right) = span(@at.x, @half_width + outline, grid.columns)
  (top, bottom) = span(@at.y, half_height + outline, grid.rows)
  for row in top..=bottom {
    for column in left..=right {
      if map.squares[grid.cell_at(column, row)].ground == :pavement { return true }
    }
  }

  false
}

// The first and the last of `count` columns or rows that lie within `reach` of `middle`.
fn span(middle: F64, reach: F64, count: Int) -> (Int, Int) {
  first = ((middle - reach) / F64(cell_feet)).floor()
  last = ((middle + reach) / F64(cell_feet)).floor()
  (first.to_int_clamped(0, count - 1), last.to_int_clamped(0, count - 1))
}
