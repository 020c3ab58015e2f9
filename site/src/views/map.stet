// The drawing of the neighborhood at one stage of the winter.
import ../forecast { Forecast }
import ../grid { Cell }
import ../labels { Label, half_height }
import ../layout { Pile }
import ../ledger { Stock }
import ../neighborhood { Neighborhood }
import ../piles { PileNumber }
import ../shapes { center_x, center_y }
import ../zones { Zones }
import ./crossing_lines { CrossingLines }

// The style sheet has this many colors for piles, as the classes tint-0 and so on.
pub const tints = 8

// The selector of what's dragged here.
pub const draggable = ".map"

pub view Map(
  forecast: Forecast,
  stage: Int,
  has_crossings: Bool = false,
  children: view(),
  ...svg,
) {
  live map = forecast.layout.map
  live stocks = forecast.stages[stage].after.piles
  live zones = Zones(forecast, stage)

  <svg class="map" viewBox="0 0 {shapes.width} {shapes.height}" ...>
    <Patterns/>
    <rect class="lawn" width={shapes.width} height={shapes.height}/>
    <rect fill="url(#grid)" width={shapes.width} height={shapes.height}/>
    <path class="pavement" d={shapes.area(@map.cells_where(square => square.ground == :pavement))}/>
    <path class="hauled" d={shapes.area(@zones.hauled)}/>
    for index, pile in forecast.layout.piles key index {
      <g class="tint-{index % tints}" data-pile={piles.letter(index)}>
        <Zone pile={pile} cells={@zones.by_pile[index]}/>
        <Mound cells={pile.cells} stock={@stocks[index]}/>
      </g>
    }
    <Buildings map={@map}/>
    <KeepClear map={@map}/>
    if has_crossings { <CrossingLines layout={forecast.layout} zones={@zones}/> }
    <Scale/>
    for index, pile in forecast.layout.piles key index {
      <Labels pile={index} cells={pile.cells} stock={@stocks[index]} map={@map}/>
    }
    children()
  </svg>
}

view Patterns() {
  <defs>
    <pattern id="grid" width="10" height="10" patternUnits="userSpaceOnUse">
      <path class="grid-line" d="M10 0H0V10"/>
    </pattern>
    <pattern id="haul" width="5" height="5" patternUnits="userSpaceOnUse">
      <rect width="5" height="5" fill="#a3242b"/>
      <circle cx="2.5" cy="2.5" r="0.8" fill="#ffd9d6"/>
    </pattern>
    <pattern
      id="stripes"
      width="3.5"
      height="3.5"
      patternUnits="userSpaceOnUse"
      patternTransform="rotate(45)"
    >
      <rect width="3.5" height="3.5" fill="#ffd452" opacity="0.25"/>
      <rect width="1.2" height="3.5" fill="#e8a800" opacity="0.8"/>
    </pattern>
    <radialGradient id="snow" cx="0.38" cy="0.32" r="0.75">
      <stop offset="0.45" stop-color="#ffffff"/>
      <stop offset="1" stop-color="#dfe9f5"/>
    </radialGradient>
  </defs>
}

// The pavement whose snow goes to one pile, with an arrow on each cell for the way to push it.
view Zone(pile: Pile, cells: [Cell]) {
  live arrows =
    cells.filter_map(cell => pile.routes.ways[cell].map(way => shapes.arrow(cell, way.next)))

  <path class="zone" d={shapes.area(cells)}/>
  <path class="arrows" d={@arrows.join("")}/>
}

view Mound(cells: [Cell], stock: Stock) {
  <path class="pile-edge" d={shapes.area(cells)}/>
  <path class="pile-lawn" d={shapes.area(cells)}/>
  <g class="mound">
    for lump in shapes.lumps(cells, F64(stock.load) / F64(stock.capacity)) {
      <circle class="lump" cx={lump.at.x} cy={lump.at.y} r={lump.radius}/>
    }
  </g>
}

view Buildings(map: Neighborhood) {
  live cells = map.cells_where(square => square.ground == :building)

  <path class="building-shadow" transform="translate(1.5 2)" d={shapes.area(@cells)}/>
  <path class="building" d={shapes.area(@cells)}/>
  for index, block in shapes.blocks(@cells) key index {
    (south, east) = block.roof_faces()
    <path class="roof-south" d={south}/>
    <path class="roof-east" d={east}/>
  }
}

view KeepClear(map: Neighborhood) {
  live cells = map.keep_clear_cells()
  live unused_lawn = @cells.filter(cell => map.squares[cell].ground == :pile_lawn)

  <path class="unused-lawn" d={shapes.area(@unused_lawn)}/>
  <path class="keep-clear" d={shapes.area(@cells)}/>
  for cell in map.cells_where(square => square.has_hydrant) key cell {
    <g class="hydrant" transform="translate({center_x(cell)} {center_y(cell)})">
      <circle r="5.2"/>
      <path d="M-1.7 -1.6a1.7 2 0 0 1 3.4 0v.7h1.1v1.6h-1.1v1.8h.8v1h-5v-1h.8v-1.8h-1.1v-1.6h1.1z"/>
    </g>
  }
}

// The style sheet shows one of the two.
view Labels(pile: PileNumber, cells: [Cell], stock: Stock, map: Neighborhood) {
  live letter = piles.letter(pile)

  <g class="label tint-{pile % tints}" class.full={not stock.has_room()}>
    <g class="fitted"><Pill label={labels.off_pavement(@letter, stock, cells, map)}/></g>
    <g class="enlarged"><Pill label={labels.in_middle(@letter, stock, cells)}/></g>
  </g>
}

view Pill(label: Label) {
  <g transform="translate({label.at.x} {label.at.y})">
    // A phone enlarges the label. It grows toward the map's middle, so that no edge cuts it off.
    anchor_x = label.half_width * (2.0 * label.at.x / F64(shapes.width) - 1.0)
    anchor_y = half_height * (2.0 * label.at.y / F64(shapes.height) - 1.0)
    <g class="pill" style.transform-origin="{anchor_x}px {anchor_y}px">
      <rect
        x={-label.half_width}
        y={-half_height}
        width={2.0 * label.half_width}
        height={2.0 * half_height}
        rx={half_height}
      />
      <text y="0.36em" class.tight={label.half_width < 2.0 * F64(label.words.size + 1)}>
        {label.words}
      </text>
    </g>
  </g>
}

view Scale() {
  <g class="scale" transform="translate({shapes.width - 60} 12)">
    <path d="M0 -2v2h50v-2"/>
    <text x="25" y="-2.5">"50 ft"</text>
  </g>
}
