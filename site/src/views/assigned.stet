// A mark on each cell that's assigned, with its pile's letter or a truck.
import ../layout { Layout }
import ../piles
import ../shapes { center_x, center_y }
import ./map { tints }

pub view AssignedCells(layout: Layout) {
  for source in layout.sources key source.cell {
    destination = layout.assignments.by_cell[source.cell] else continue
    <g class="assigned" transform="translate({center_x(source.cell)} {center_y(source.cell)})">
      match destination {
        :pile(pile) => {
          <g class="tint-{pile % tints}" class.too-far={layout.is_assigned_out_of_reach(source)}>
            <Tile/>
            <text y="1.8">{piles.letter(pile)}</text>
          </g>
        }
        :trucks => {
          <g class="to-trucks">
            <Tile/>
            <path d="M-3 -2h3.7v1h1.3l1 1.2v1.2h-.5a.9 .9 0 0 1 -1.8 0h-1.4a.9 .9 0 0 1 -1.8 0h-.5z"/>
          </g>
        }
      }
    </g>
  }
}

view Tile() { <rect x="-4.2" y="-4.2" width="8.4" height="8.4" rx="1.8"/> }
