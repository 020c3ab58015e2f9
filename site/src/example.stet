// The plan that a first visit shows: a cul-de-sac, a lane and the clubhouse's parking lot.
import ./equipment { Equipment }
import ./plan { Event, Plan }
import ./sketch

const map_lines: List<Text> = [
  "................................................",
  "......#####......#####........##########........",
  "......#####.oooo.#####........##########........",
  "......#####.oooo.#####........##########........",
  "..........=.oooo.=............##########........",
  "...#####..=.====.=..#####.........==............",
  "...#####..========..#####.........==.....oooo...",
  "...#####============#####....============oooo...",
  "...#####...======...#####....============oooo...",
  "...........======H.........oo============oooo...",
  "............====...........oo============oooo...",
  "....#####....==....#####...oo============oooo...",
  "....#####==========#####.....============oooo...",
  "ooo.#####....==....#####..........==............",
  "ooo.#####....==....#####..........==............",
  "ooo........XX==XX...............XX==XX..........",
  "ooo........XX==XX.........H.....XX==XX..........",
  "================================================",
  "================================================",
  "....=...H...=...ooooooo.....=.......=.hoooo..=..",
  "....=.......=...ooooooo.....=.......=.ooooo..=..",
  "....=.......=...ooooooo.....=.......=........=..",
  ".#####...#####...........#####...#####....#####.",
  ".#####...#####...........#####...#####....#####.",
  ".#####...#####...........#####...#####....#####.",
  "................................................",
]

const winter: List<Event> = [
  Event { id: 1, name: "First snow", weather: :storm(4) },
  Event { id: 2, name: "Holiday storm", weather: :storm(8) },
  Event { id: 3, name: "January thaw", weather: :thaw(30) },
  Event { id: 4, name: "Clipper", weather: :storm(5) },
  Event { id: 5, name: "Nor’easter", weather: :storm(14) },
  Event { id: 6, name: "Mild week", weather: :thaw(15) },
  Event { id: 7, name: "Blizzard", weather: :storm(12) },
  Event { id: 8, name: "March thaw", weather: :thaw(40) },
  Event { id: 9, name: "Last gasp", weather: :storm(6) },
]

pub fn alder_court() -> Plan {
  map = sketch.read(map_lines) else panic("the example's map can't be read")
  Plan { name: "Alder Court", map, winter, equipment: Equipment {} }
}
