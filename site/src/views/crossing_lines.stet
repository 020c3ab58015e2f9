// The lines that carry each pile's way across other pavement or lawn, on the contractor's map.
import ../crossings { Crossing }
import ../layout { Layout }
import ../piles
import ../shapes { Lane }
import ../zones { Zones }
import ./map { tints }

pub view CrossingLines(layout: Layout, zones: Zones) {
  live found = crossings.find(layout, zones)
  live lanes = 1 + (@found.map(crossing => crossing.lane).max() else 0)

  // All the white edges go first, so that none covers another pile's line.
  <g class="edges">
    for pile, crossing in @found key pile {
      <Line crossing={crossing} lane={Lane(crossing.lane, @lanes)}/>
    }
  </g>
  for pile, crossing in @found key pile {
    lane = Lane(crossing.lane, @lanes)
    shares_color = pile % tints + tints < @found.size
    <g class="tint-{pile % tints}" data-crossing={piles.letter(pile)}>
      <Line crossing={crossing} lane={lane}/>
      if shares_color {
        <Tags crossing={crossing} lane={lane} letter={piles.letter(pile)}/>
      }
    </g>
  }
}

view Line(crossing: Crossing, lane: Lane) {
  if crossing.steps.is_empty() { return }
  <g style.--lane="{lane.width}px">
    <path class="line" d={crossing.steps.map(step => lane.line(step.from, step.to)).join("")}/>
    <path class="heads" d={crossing.steps.map(step => lane.head(step.from, step.to)).join("")}/>
  </g>
}

// The pile's letter, wherever a line begins.
view Tags(crossing: Crossing, lane: Lane, letter: Str) {
  for step in crossing.steps key step.from {
    if crossing.steps.any(earlier => earlier.to == step.from) { continue }
    at = lane.point_in(step.from)
    <g transform="translate({at.x} {at.y})"><circle r="2.3"/><text y="1.2">{letter}</text></g>
  }
}
