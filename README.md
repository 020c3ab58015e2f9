# Snow Pile Planner

Paint your neighborhood, list a winter's storms and thaws, and see which snow pile overflows first
and how many truckloads have to be hauled away. Then print a map for the contractor.

It's a web page with no server, written in Stet. Stet's pages are experimental, and this one has
been tried only in Chromium.

    stet run --watch    # serves the page, with Node 22.15 or later
    stet test           # runs the tests, many of them in Chromium
    stet prove          # proves the claims
    stet release        # writes the site to site/dist

## Using it

1. Start from the example, or choose **Plan → Start a blank map**. Paint pavement, pile lawn,
   buildings, hydrants and corners. The forecast follows the brush, and says what each change saves.
2. Set the storms, the thaws and the contractor's equipment below the map.
3. **Play the winter**, or pick one storm. With **Look**, point at the pavement to follow its snow.
4. To overrule the nearest pile, choose **Send to**, pick a pile or the trucks under the map, and
   paint the pavement.
5. Open **Contractor's map**, and print it.

The plan is kept in your browser, and can be saved as a file. The ⓘ button lists the keys.

- What you're typing is saved when you leave its field, begin another change or close the page. So
  is a stroke that the keys have begun, unless Escape cancels it. Either is its own, earlier step to
  undo, by finger as by mouse.
- A depth is whole inches from 1 to 60, and a thaw a whole percentage from 1 to 100. Any other value
  is refused, with a message that names the field and says what's wrong. Enter leaves the text there
  to be corrected, and a good value then counts like any other.
- When you leave a refused value, drag a slider or a storm, or touch the map, the field goes back at
  once to the plan's value, with that message. An emptied field just goes back. Neither is a step to
  undo, and the drag or stroke goes ahead. Closing the page drops a refused value with no message.
- A finger that scrolls from a heading or other plain text leaves the field alone.
- A stroke by mouse or finger is dropped if it's interrupted, and so is a touch on a slider.
- With any tool, a second finger on the map drops the first finger's stroke, and the two zoom and
  move the map. Nothing is painted until every finger has lifted. Fingers that land while a mouse or
  a pen is painting are ignored.
- If the browser can't save, the page says so, and asks before it's closed.
- If the saved plan can't be read, the page says so and shows the example. **Download the unreadable
  plan** gives its text exactly as it was. That stays in the Plan menu after later changes and
  reloads, and if there have been several, it gives the latest.

Three limits to know of:

- Undo keeps 200 steps, and each key press on a slider is one.
- A drag that leaves a zoomed frame paints cells that are out of sight.
- On the contractor's map, "When it's full" gives the next choices of the pile's own pavement, even
  if those may be full too, and "—" if the pile is no cell's first choice.

## The model

The brief leaves these open, so they're this page's choices. The volumes are rough figures for
comparing plans, and haven't been checked against real piles.

- The map is 48 by 26 cells, each 10 ft square. A winter has up to 50 storms and thaws.
- A **unit** is an inch of snow on one cell. Ten plowed units make a cubic yard.
- A **keep-clear cell** is a corner, a hydrant, or one of the eight cells around a hydrant. Pavement
  on a corner or around a hydrant is still plowed and driven over.
- A **hydrant's own cell** blocks the plow, whatever is painted under it. It isn't plowed, isn't in
  any square feet of pavement, and has no zone or arrow. The way around counts toward the longest
  push, and a one-cell street is cut in two. Erasing the hydrant gives the pavement back. Pile lawn
  under a hydrant counts in the warning about lawn that stays empty.
- A cell can be both a hydrant and a corner, on any ground and in either order. While it has the
  hydrant, it acts as any hydrant's cell does. Each stroke of **Eraser** takes one thing off a cell:
  the hydrant, then the corner, then the ground. In a file's map, a cell with both marks is `B` on
  lawn, `b` on pile lawn, `*` on pavement and `&` on a building.
- A **pile** is a connected patch of pile lawn, less its keep-clear cells. It holds 20 units a cell
  for each foot of height.
- Piles are lettered in reading order, so painting can change the letters. Colors repeat after eight.
- A storm is plowed an inch at a time, beginning with the cells nearest to a pile. Each unit goes to
  the nearest pile with room that's within the longest push, measured along the plow's way and never
  diagonally. A tie goes to the earlier letter. If there's no such pile, the unit is hauled.
- Unless it's assigned, snow goes to the nearest pile with room even where other sharing would haul
  less.
- The **longest push** ends at the pile's edge, and the whole pile counts. So paint only lawn that
  the machines can reach.
- A pile **overflows** when snow first tries it and finds it full. Piles that do so in the same inch
  tie.
- A thaw melts a percentage of each pile, rounded down. Each storm's truckloads are rounded up.
- After a storm, the map colors each plowed cell by where its last inch went. At other times, and on
  the contractor's map, it shows where the next inch would go.
- Except on a phone, a pile's label keeps off the pavement. It's just the letter if there's no room
  for more, or if the pile has fewer than four cells.

### Past the curb

- **Push past the curb** is 0, 10, 20 or 30 ft, and starts at 0, where a push stays on the pavement.
  Above that, the last one, two or three cells that a push crosses before its pile needn't be paved.
- Those cells can be lawn, or keep-clear cells, since no snow stays on them and they aren't plowed.
  They're never a building, a hydrant's own cell or another pile, whatever the setting.
- They count toward the longest push, the nearest pile, the order of plowing and an assignment's
  reach. A push may turn on them. Of equally short ways to one pile, it takes one with the fewest
  unpaved cells. A shorter way across lawn beats a longer one on pavement.
- On the contractor's map, a line in the pile's color carries the way past the curb.
- A pile that no snow can get to says "No pavement in reach", or at 0 ft, "Touches no pavement".
- A file gives the setting as `"curb_feet"`. A plan that lacks it opens at 0 ft, and one with any
  other value than the four is refused.

### Assignments

- **Send to** assigns the plowed cells under a stroke to a pile or to the trucks, in place of what
  they had. **Nearest pile** clears them.
- An assigned cell tries its own pile, then the others in reach, nearest first, and then the trucks.
  Cells are plowed in the same order as with no assignments.
- A cell that's assigned to the trucks is always hauled. It overflows no pile, and isn't in the
  warning about pavement with no pile in reach.
- An assignment never stretches the longest push. While its pile is out of reach it's kept, the page
  warns of it, and the cell acts as if it had none.
- An assignment belongs to the pile, whatever its letter becomes. After a stroke, it goes to the pile
  that has the most of the old pile's cells, or the earlier letter in a tie. If none has any, it's
  dropped, and the page says so. A cell that stops being plowed loses its assignment, with no
  message. One undo brings back all that a stroke changed. A blank map has no assignments.
- What Send to has shown as picked is picked, whether or not it was clicked. The pick follows its
  pile from each change of the map to the next, by the rule for assignments, whichever tool is in
  hand. Undo, Redo, opening a plan and another tab's save are changes like any other, so Undo doesn't
  bring an earlier pick back.
- Only when the picked pile is gone is the first choice picked, and that's then followed in the same
  way. On a map with no piles it's the trucks, which stay picked when a pile is painted.
- On the contractor's map, a line in a pile's color carries its way across pavement of any other
  color. Ways that share a cell run side by side, and get thinner the more there are. If two piles
  have one color, their lines have letters.
- A file lists each assigned cell, as in `{"column": 3, "row": 1, "to": "B"}` or `"to": "trucks"`,
  counting from 1. An older plan has no such list, and opens with none. A plan is refused if it
  assigns an unplowed cell, assigns a cell twice, or assigns to a pile that isn't there. So is one
  that has a name which the page doesn't know, even inside a storm, or that gives a name twice.

## The rules, and what's proved

These rules are proved for every plan, with its own map, assignments, winter and equipment. The proofs
cover the working out. That your strokes make the plan you meant, and that the page draws and words
the answers rightly, is only tested. The proofs also don't say that the code never crashes or always
finishes.

A cell's **route** is the way that its snow is pushed to a pile. A pile's **zone** is the pavement
that has its color on the map.

| Rule | What's proved | In site/src |
|-|-|-|
| Snow is never pushed through a building or a hydrant | A storm puts a cell's snow only on a pile that the cell has a route to. A route moves side to side until it's on its pile. No route, and no path that Look gives, has a building's cell or a hydrant's, even past the curb. A pile is one whole connected patch. | routes, piles, layout, traffic |
| A push leaves the pavement only near its pile | Only the end of a route can be off the pavement, and no more of it than Push past the curb allows. A route never crosses a pile. No allowed way to that pile is as short and has fewer unpaved cells. | terrain, routes, layout |
| Snow is never piled on a keep-clear cell | No pile has such a cell, and every other cell of pile lawn is in exactly one pile. | neighborhood, piles, layout |
| A hydrant never rubs out a corner | On one cell, placing a hydrant where there's none and erasing it leaves the ground and the corner as they were. The two marks give the same cell in either order, and only Eraser takes one off. That a stroke does this once to each of its cells is only tested. | brush |
| A pile never exceeds its capacity | It holds after every unit and every thaw. A capacity comes from the pile's cells and the plan's height, and never changes. | ledger, season |
| Cleared = piled + melted + hauled | It holds after every unit and every thaw. What's cleared is the plowed cells times the inches that have fallen. Those are just the paved cells that have no hydrant. | ledger, season |
| The winter is the plan's | It starts on bare ground, and takes the plan's storms and thaws in order. A storm melts nothing. A thaw melts its percentage of each pile, rounded down, and moves no snow. | season, forecast |
| Snow goes to a nearby pile with room | Routes are the shortest there are, none is over the longest push, and none within it is missed. Unless an assignment takes it, each inch of each cell goes to the nearest pile that has room at that moment, and a tie goes to the earlier letter. It's hauled only if every pile in that cell's own reach is full, or the cell is assigned to the trucks. | routes, layout, traffic, season |
| Assigned snow goes where it's sent | Each inch goes to its cell's assigned pile whenever that's in reach and has room. Snow that's assigned to the trucks is never piled. That Send to assigns the cells you paint to the pile you picked is only tested. | layout, traffic, season |
| An assignment stays with its pile | On a changed map, an assignment goes to the pile with the most of its old pile's cells, or the earlier letter in a tie. It's lost only if no pile has any of them, or its own cell is no longer plowed. That the page does this after every stroke is only tested. | assignments, piles |
| Send to's pick stays with its pile | On a changed map, a picked pile gives way to the same pile that an assignment would go to, and to the first choice only if there's none. The trucks and Nearest pile stay picked. That the page does this at every change is only tested. | brush, piles |
| Only plowed cells are assigned, to piles that are there | That's true of every plan that opens, and no stroke makes it false. | assignments, plan, brush |
| The contractor can follow a color to its pile | Wherever a route leaves its pile's zone, that pile's line carries it on, with no gap. A line always points along a route to its pile. This covers only the pile that each cell tries first: the contractor's map doesn't show where to push once that's full. | crossings, zones, routes |
| Each cell's snow adds up to the storm's totals | What a cell sends to piles and trucks adds up to the storm's depth. Each pile gains just what's sent to it, and the rest is hauled. | traffic, season |
| The map follows the snow | Each plowed cell is in one zone, or is marked as hauled. After a storm that's where its last inch went, and otherwise where its next would go. A cell in a zone has a route to that pile. Each path that Look gives starts at its cell, leaves the pavement no sooner than the setting allows, is within the longest push, and ends on a pile. | zones, inspection |
| There are enough trucks | Each storm's truckloads hold what it hauls, and one fewer wouldn't. | equipment, season |
| The right pile is named | A pile's overflow is the first storm and inch in which snow tried it and found it full. The forecast picks the earliest, with every pile that ties. | traffic, forecast |
| A map is never guessed at | A map's rows are read only if there are just 26, of 48 cells each, and each cell is then what its character stands for. Every map reads back from its rows as the same map. | sketch |

**Only tested, against a separate slow model:**

- The order in which the cells are plowed within an inch. That decides whose snow gets a pile's last
  room, so it can change what's hauled.
- The order of the piles' letters, which settles ties.
- Which cells are side by side or touch, and the figures for the size of a cell, a pile and a truck.
  The proofs take these as given.
- Look's sentences, and which piles its paths lead to.
- The contractor's orders for each pile: its pavement, its size, and where to turn when it's full.
- The sums for the whole winter, such as its truckloads and their cost.

After each storm and thaw, comparison.tests checks the loads, the totals and the overflows, and each
cell's zone and where its snow went. On a large map it asks Look about some 50 cells each time. Its
plans are random, of any size, anywhere on the map, with any equipment, and with or without
assignments. The extreme ones are written by hand.

**Only tested, on random plans:** following the contractor's arrows and lines from cell to cell
leads to the pile of their color, within the longest push and the push past the curb. At 0 ft, the
arrows are those of a search that knows only pavement. No two lines have the same lane on a cell, and
no label covers pavement, except on a phone.

**Only tested, on the page:**

- All that's drawn or worded: the map with its arrows, lines and marks, the warnings, the gauges,
  the tables and the contractor's sheet. Page tests read them back against answers that were worked
  out by hand.
- That the forecast is of the plan that you've made: painting by mouse, finger and keys, interrupted
  strokes, the settings, undo, files, and two tabs at once.
- That what you've typed counts before each kind of change, with the same plan, totals and steps to
  undo by finger as by mouse.
- That a depth or a thaw that you've left shows the forecast's value, that a good one counts
  whatever was refused before it, and that a refused one brings its message.
- That several fingers paint nothing, and move the map with every tool just as they do with Look.
  Touch has been tried only in Chromium's emulation, with no on-screen keyboard.
- That Send to's pick follows its pile through random strokes, Undo, Redo and another tab's saves.
- That no edit is lost, whichever kind comes next and even if the tab is closed, and that a tab which
  slept through another's save catches up. That a save outlasts a killed browser was tried by hand.
- That the latest unreadable save can be downloaded, whichever tab or version of the page met it.

**Checked as it runs:** a plan that's read from a file or from the browser is refused if its winter or
its equipment is out of range, if it lacks any setting of the contract but Push past the curb, or if
it has a name that the page doesn't know. It's only tested that a whole plan opens as it was saved,
with its assignments, that each character of an older map means what it did, and that a refused file
changes nothing.

## The code

The files at the top of site/src are the rules, which have no vars or views, apart from app.stet and
commands.stet, which put the page together. state/ has what changes, and views/ has what's drawn.

The page uses Stet's look, data_table, sortable, zoomable, undo, uploads, icons, dialog, toasts,
tabs, menus, tooltips and shortcuts. It leaves out extra/panes, whose panes fill a fixed frame,
because this page scrolls and becomes one column on a phone. Send to's choices are radio buttons in
place of menus' Select, so that the piles' colors stay in sight as a key to the marks.
