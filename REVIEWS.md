# Reviews

## 2027-01-08, at 461f389

There are two small bugs, both in which pile Send to has picked. I found no wrong forecast and no
lost plan. Maps are written as in TICKET.md, with one 10 in storm and the usual settings unless others
are given. Columns and rows count from 1.

### Bugs

**1. Send to's pick jumps to another pile when pile A is relettered.**

- Input: on a first visit, with the example, choose Send to and click pile A, which is already
  marked. Paint columns 14 to 15 of rows 13 to 14. Paint pile lawn at column 1, row 1, so that the
  court's pile becomes B. Choose Send to again, and paint columns 14 to 15 of rows 15 to 16.
- Right: the court's pile, now B, is still picked, and all eight cells go to it. README.md says "The
  pile that's picked for Send to stays picked if its letter changes."
- Seen: the new pile, A, is picked. The first four cells are saved as going to B and the other four
  to A. Here the page warns that those are out of reach. If the new pile is in reach, there's no
  warning: try the rows `.....oo` and `o======`, painting pile lawn at column 3, row 1.
- If you click B and then A at the start, the pick does follow the pile.

**2. Send to's pick is lost when its pile is moved back from the curb.**

- Input: `o====o`, with Push past the curb at 10 ft. Choose Send to, click pile B and paint column 2.
  Paint pile lawn at column 7, and then erase column 6. Choose Send to again, and paint column 3.
- Right: B is still picked, and columns 2 and 3 both go to it. README.md gives the pick up only if
  its pile is gone. B never was: it keeps its letter, and column 2 is still assigned to it.
- Seen: A is picked, and column 3 is saved as going to A, with no warning. The example does the same
  with pile C, if you paint columns 26 to 27 of rows 10 to 12 and then erase columns 28 to 29.

In both, the buttons under the map do show the changed pick, and Undo takes the stroke back.

### For the owner to decide

1. **Should the contractor's map show the way to a second pile?** It draws only each cell's first
   choice. Take `o=..o` at 20 ft past the curb, with 1 ft piles and a 30 in storm. The forecast
   pushes 10 units over two cells of lawn to B, and so hauls nothing. The sheet says "Use B", but has
   no line, so the driver has to choose which lawn to cross.
2. **May a push cross the ground beside a hydrant, or a corner?** The rows `..H..` and `o...=`, at
   30 ft, send the snow along three of the hydrant's keep-clear cells, and `oX=` at 10 ft sends it
   over the corner. README.md allows both, but a real push leaves a ridge of snow along its way.
3. **Should the page say when joining two piles moves an assignment?** Take the rows `o.oo` and
   `====`, and send column 4 to A. Paint pile lawn in the gap by mistake, and erase it again. The map
   is as it was, but the cell now goes to B, with no message. That follows README.md's rule.
4. **Should a run of key presses on a slider be one step to undo?** Undo keeps 200 steps, which
   README.md doesn't say. I replaced a plan with the example, and raised the price from $180 to $400
   by the arrow key. Undo then stopped at $200, and the plan that was replaced was out of reach.

### What I tried

All of it was on the built page, in Chromium, by mouse and keys. I didn't try touch.

- 120 random plans, opened as files, against a model that I wrote for this review. They had every
  kind of cell and all four curb settings, and half had assignments. Each storm's figures, the final
  loads, the overflows and the cost all agreed.
- On those plans, following the contractor's arrows and lines from 11,447 cells. Each way reached its
  pile, kept to the limits, and was the shortest, with the fewest unpaved cells.
- Files that were cut short, doubled, empty or in UTF-16, or that had a curb setting of null, 10.5,
  "10" or 4294967306. Each was refused. A byte order mark, CRLF, odd names and huge ids all opened.
- Depths that are out of range or aren't whole, typing and then removing or dragging a storm, a
  slider dragged back to where it began, and replacing a plan and getting it back.
- Two tabs, storage that fills and is then freed, and a killed browser. No saved change was lost.
- 624 piles with fifty 60 in storms, and two other full maps, at the longest push and 30 ft past the
  curb. Opening each, a stroke and the contractor's map took under 3 s apiece.
- Printing to PDF, from dark mode and with up to 312 piles. Every pile had its row.
