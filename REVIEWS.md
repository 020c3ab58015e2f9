# Reviews

## 2027-01-08, at 461f389

There are two small bugs, both in which pile Send to has picked. I found no wrong forecast and no
lost plan. Maps are written as in TICKET.md, with one 10 in storm and the usual settings unless others
are given. Columns and rows count from 1.

### Bugs

**1. Send to's pick jumps to another pile when pile A is relettered.**

- Input: on a first visit, with the example, choose Send to and click pile A, which is already
  marked. Paint columns 14 to 15 of rows 13 to 14. Paint pile lawn at column 1, row 1, so that the
  court's pile becomes B. Choose Send to again, and paint columns 14 to 15 of rows 15 to 16.
- Right: the court's pile, now B, is still picked, and all eight cells go to it. README.md says "The
  pile that's picked for Send to stays picked if its letter changes."
- Seen: the new pile, A, is picked. The first four cells are saved as going to B and the other four
  to A. Here the page warns that those are out of reach. If the new pile is in reach, there's no
  warning: try the rows `.....oo` and `o======`, painting pile lawn at column 3, row 1.
- If you click B and then A at the start, the pick does follow the pile.

**2. Send to's pick is lost when its pile is moved back from the curb.**

- Input: `o====o`, with Push past the curb at 10 ft. Choose Send to, click pile B and paint column 2.
  Paint pile lawn at column 7, and then erase column 6. Choose Send to again, and paint column 3.
- Right: B is still picked, and columns 2 and 3 both go to it. README.md gives the pick up only if
  its pile is gone. B never was: it keeps its letter, and column 2 is still assigned to it.
- Seen: A is picked, and column 3 is saved as going to A, with no warning. The example does the same
  with pile C, if you paint columns 26 to 27 of rows 10 to 12 and then erase columns 28 to 29.

In both, the buttons under the map do show the changed pick, and Undo takes the stroke back.

### For the owner to decide

1. **Should the contractor's map show the way to a second pile?** It draws only each cell's first
   choice. Take `o=..o` at 20 ft past the curb, with 1 ft piles and a 30 in storm. The forecast
   pushes 10 units over two cells of lawn to B, and so hauls nothing. The sheet says "Use B", but has
   no line, so the driver has to choose which lawn to cross.
2. **May a push cross the ground beside a hydrant, or a corner?** The rows `..H..` and `o...=`, at
   30 ft, send the snow along three of the hydrant's keep-clear cells, and `oX=` at 10 ft sends it
   over the corner. README.md allows both, but a real push leaves a ridge of snow along its way.
3. **Should the page say when joining two piles moves an assignment?** Take the rows `o.oo` and
   `====`, and send column 4 to A. Paint pile lawn in the gap by mistake, and erase it again. The map
   is as it was, but the cell now goes to B, with no message. That follows README.md's rule.
4. **Should a run of key presses on a slider be one step to undo?** Undo keeps 200 steps, which
   README.md doesn't say. I replaced a plan with the example, and raised the price from $180 to $400
   by the arrow key. Undo then stopped at $200, and the plan that was replaced was out of reach.

### What I tried

All of it was on the built page, in Chromium, by mouse and keys. I didn't try touch.

- 120 random plans, opened as files, against a model that I wrote for this review. They had every
  kind of cell and all four curb settings, and half had assignments. Each storm's figures, the final
  loads, the overflows and the cost all agreed.
- On those plans, following the contractor's arrows and lines from 11,447 cells. Each way reached its
  pile, kept to the limits, and was the shortest, with the fewest unpaved cells.
- Files that were cut short, doubled, empty or in UTF-16, or that had a curb setting of null, 10.5,
  "10" or 4294967306. Each was refused. A byte order mark, CRLF, odd names and huge ids all opened.
- Depths that are out of range or aren't whole, typing and then removing or dragging a storm, a
  slider dragged back to where it began, and replacing a plan and getting it back.
- Two tabs, storage that fills and is then freed, and a killed browser. No saved change was lost.
- 624 piles with fifty 60 in storms, and two other full maps, at the longest push and 30 ft past the
  curb. Opening each, a stroke and the contractor's map took under 3 s apiece.
- Printing to PDF, from dark mode and with up to 312 piles. Every pile had its row.

## 2027-01-08, a second review, at bd43882

This one looked where the first didn't, above all at touch. There's one more bug, and I found no lost
plan. The code hasn't changed since the first review, so its bugs and questions are still open.

### Bug

**1. On a touch screen, the forecast ignores a typed depth while you go on to other changes, and Undo
then takes back the wrong one.**

- Input: with the example, tap Blizzard's depth and type 30 in place of 12, without Enter. Drag Pile
  height to 8 ft with a finger, and read the results. Then tap Undo.
- Right: 67 in of snow, 11 truckloads and $1,980, and the last change saves 16. Undo gives 6 ft piles
  again, and keeps the 30. That's what the same steps give with a mouse, and README.md says that what
  you type is saved when you leave its field.
- Seen: the field says 30, but the results are for 12, with no warning: 49 in, 3 truckloads and $540,
  and "Your last change saves 2 truckloads." Undo puts the depth back to 12, and leaves the piles at
  8 ft.
- It's the same if the finger drags a storm to another place, or paints a stroke. Choose Eraser, type
  the 30, and drag over columns 17 to 23 of row 20. The page says 23 truckloads where a mouse gets 51,
  and Undo takes back the depth and leaves the lawn erased.

The depth isn't lost: it's saved once you tap a button, so the contractor's map has it.

### For the owner to decide

1. **Should a corner outlast a hydrant that's put on it?** Take the rows `xxx`, `xxx` and `===`,
   where `x` is pile lawn that's marked as a corner. Place a hydrant at column 2, row 2, and erase it
   again. That cell is no longer a corner, so it becomes a pile and takes all 30 units, and the page
   says only that this saves a truckload. Painting Corner across a hydrant and then erasing the
   hydrant leaves the same hole. README.md doesn't say that a cell can't be both.
2. **Should a pinch paint?** A phone's cells are under 8 px wide, so people will pinch to zoom. That
   works with Look, but with a painting tool the map doesn't zoom, and the first finger's stroke is
   saved. One pinch with Eraser took the example from 5 truckloads to 12. Undo brings it back.
3. **Should a stroke reach cells that are out of sight?** Zoom in twice, so that columns 19 to 30
   show. With Eraser, drag from column 26 of row 12 to the results panel. Columns 31 to 34 of the
   parking lot are erased too, outside the frame.
4. **Should "When it's full" go by the forecast?** Take the rows `o=o`, `.=.` and `.=o`, with 1 ft
   piles and a 30 in storm. C overflows at inch 21 and the contractor's sheet says "Use A", though A
   overflowed at inch 11. B overflows too, but as it's no cell's first choice, its row says just "—".

### What I tried

All of it was on the built page, in Chromium. Touch was Chromium's emulation, at a phone's size and a
tablet's, with no on-screen keyboard. I didn't try a real device or another browser.

- By finger: strokes, long presses, double taps, pinching, Look and painting while zoomed in, sliders
  that are tapped, dragged or scrolled past, and putting storms in order.
- 334 random strokes, undos and redos, about half of them by finger, against a model of painting that
  I wrote for this review. They used every painting tool, with up to 39 piles. The saved map and its
  assignments agreed after each one.
- A right click during a stroke, moving the mouse during a stroke of the keys, the wheel over a depth,
  and Undo's keys with the help open.
- Storage that the browser blocks, switching tabs while typing, and leaving the page and coming Back
  after another tab has saved.
- Saving files whose plan's name has slashes, dots, emoji, Hebrew or 60 Chinese characters, and
  opening a refused file again after mending it.
- The verdict and the contractor's orders with only thaws, with a 10 ft longest push at 30 ft past
  the curb, and with all the reachable pavement sent to the trucks.
