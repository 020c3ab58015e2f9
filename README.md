# Snow Pile Planner

This page is for the secretary of a homeowners association who has to settle where the winter's snow
should go. You paint the neighborhood and list a winter's storms and thaws. The page shows which
pile overflows first and how many truckloads have to be hauled away, and it makes a map for the
contractor. Its volumes are rough figures for comparing plans, and haven't been checked against real
piles.

## Running it

It's a web page with no server, written in Stet. Stet's pages are experimental, and this one has
been tried only in Chromium.

    stet run --watch    # serves the page, with Node 22.15 or later
    stet test           # runs the tests, many of them in Chromium
    stet prove          # proves the claims
    stet release        # writes the site to site/dist

### An example

A first visit shows a made-up neighborhood, Alder Court. **Plan → Load the example** brings it back.

1. Read the results beside the map. The winter has 49 in of snow and needs 5 truckloads, for $900.
   Pile F overflows first, at inch 5 of “Nor’easter”.
2. Suppose that the contractor can stack the snow higher. Under **The contract**, drag **Pile
   height** from 6 ft to 8 ft.
3. Now there are 3 truckloads, for $540, and the page says "Your last change saves 2 truckloads."
4. Open **Contractor’s map**. It tells the driver to stack snow up to 8 ft high, and to expect 3
   truckloads.

### Planning your own neighborhood

1. Choose **Plan → Start a blank map**.
2. Paint the **Pavement** that has to be cleared and the **Pile lawn** that can take snow. Then add
   each **Building**, **Hydrant** and **Corner** that drivers have to see across. The results follow
   the brush, and say what each change saves.
3. Below the map, list the storms and thaws, and set the contractor's equipment and price.
4. Press **Play the winter**, or pick one storm. With **Look**, point at the pavement to follow its
   snow.
5. To overrule the nearest pile, choose **Send to**, pick a pile or the trucks under the map, and
   paint the pavement.
6. Open **Contractor’s map**, and print it.

Your plan is kept in the browser, and the Plan menu saves it as a file. The ⓘ button lists the keys.

## Rules and limits

### The map

- The map is 48 by 26 cells, each 10 ft square.
- A **keep-clear cell** is a corner, a hydrant, or one of the eight cells around a hydrant. No snow
  is piled there, but pavement on a corner or around a hydrant is still plowed and driven over.
- A hydrant's own cell blocks the plow, whatever is painted under it, so it cuts a one-cell street
  in two. It isn't plowed, isn't counted as pavement, and has no color or arrow. Erasing the hydrant
  gives the pavement back. Pile lawn under a hydrant counts in the warning about lawn that stays
  empty.
- A cell can be both a hydrant and a corner, on any ground and in either order. While it has the
  hydrant, it acts as any hydrant's cell does.
- Each stroke of **Eraser** takes one thing off a cell: the hydrant, then the corner, then the ground.

### Piles

- A **unit** is an inch of snow on one cell. Ten plowed units make a cubic yard.
- A **pile** is a connected patch of pile lawn, less its keep-clear cells. It holds 20 units a cell
  for each foot of height, and never more.
- Piles are lettered in reading order, so painting can change the letters. Colors repeat after eight.
- A pile **overflows** when snow first tries it and finds it full. Piles that do so in the same inch
  tie.
- A pile that no snow can get to says "No pavement in reach", or "Touches no pavement" when Push
  past the curb is 0 ft.

### Pushes

- A cell's **route** is the way that its snow is pushed to a pile. It's the shortest way there is.
  It never goes diagonally, or through a building, a hydrant's own cell or another pile.
- A pile is **in reach** if the route to it, with any detours, is within the **longest push**. The
  push ends at the pile's edge, and the whole pile counts. So paint only lawn that the machines can
  get to.
- **Push past the curb** is 0, 10, 20 or 30 ft. It starts at 0, where a route stays on the pavement.
  Above that, the last one, two or three cells before the pile needn't be paved. They can be lawn or
  keep-clear cells, since they aren't plowed and no snow stays on them. A route may turn on them.
- Those cells count toward every distance, just as pavement does, so a shorter way across lawn beats
  a longer one on pavement. Of equally short ways to one pile, the route is one with the fewest
  unpaved cells.

### Storms, thaws and trucks

- A winter has up to 50 storms and thaws. A storm's depth is whole inches from 1 to 60, and a thaw is
  a whole percentage from 1 to 100.
- A storm is plowed an inch at a time, beginning with the cells nearest to a pile.
- Unless it's assigned, each unit goes to the nearest pile in reach that has room, even where other
  sharing would haul less. A tie goes to the earlier letter. If there's no such pile, it's hauled.
- A thaw melts its percentage of each pile, rounded down.
- Each storm's truckloads are rounded up.

### Assignments

- **Send to** assigns the plowed cells under a stroke to a pile or to the trucks, in place of what
  they had. **Nearest pile** clears them. A blank map has no assignments.
- An assigned cell tries its own pile, then the others in reach, nearest first, and then the trucks.
  Cells are plowed in the same order as with no assignments.
- A cell that's assigned to the trucks is always hauled. It overflows no pile, and isn't in the
  warning about pavement with no pile in reach.
- An assignment never stretches the longest push. While its pile is out of reach it's kept, the page
  warns of it, and the cell acts as if it had none.
- An assignment belongs to the pile, whatever its letter becomes. After a stroke, it goes to the pile
  that has the most of the old pile's cells, or the earlier letter in a tie. If none has any, it's
  dropped, and the page says so.
- A cell that stops being plowed loses its assignment, with no message.

### What Send to has picked

- What Send to has shown as picked is picked, whether or not it was clicked.
- The pick follows its pile from each change of the map to the next, as an assignment would,
  whichever tool is in hand. Undo, Redo, opening a plan and another tab's save are changes like any
  other, so Undo doesn't bring an earlier pick back.
- At first, and when the picked pile is gone, pile A is picked, or the trucks if there are no piles.
  The trucks and Nearest pile stay picked however the map changes.

### What the maps show

- A pile's **zone** is the pavement that has its color. After a storm, each plowed cell is colored by
  where its last inch went. At other times, and on the contractor's map, it's colored by where its
  next inch would go.
- Except on a phone, a pile's label keeps off the pavement. It's just the letter if there's no room
  for more, or if the pile has fewer than four cells.
- On the contractor's map, a line in a pile's color carries its way past the curb, and across
  pavement of any other color. Ways that share a cell run side by side, and get thinner the more
  there are. If two piles have one color, their lines have letters.
- That map shows only the way to the pile that each cell tries first. Its column "When it's full"
  gives the next choices of the pile's own pavement, even if those may be full too. It gives "—" if
  the pile is no cell's first choice.

### Strokes and fingers

- An interrupted stroke by mouse or finger is dropped, and so is an interrupted touch on a slider.
- A stroke that the keys have begun is saved when you leave the map, begin another change or close
  the page, unless Escape cancels it.
- With any tool, a second finger on the map drops the first finger's stroke, and the two zoom and
  move the map. Nothing is painted until every finger has lifted.
- Fingers that land while a mouse or a pen is painting are ignored.
- A drag that leaves a zoomed frame paints cells that are out of sight.

### Typing

- What you're typing is saved when you leave its field, begin another change or close the page. A
  finger that scrolls from a heading or other plain text leaves the field alone.
- A depth or a thaw that's out of range or isn't written as a whole number, such as 18.0, is refused.
  A message names the field and says what's wrong. Enter leaves the text there to be corrected, and a
  good value then counts like any other.
- When you leave a refused value, drag a slider or a storm, or touch the map, the field goes back at
  once to the plan's value, with that message, and the drag or stroke goes ahead. An emptied field
  just goes back. Closing the page drops a refused value with no message.
- The neighborhood's name heads the contractor's map and names the saved file, without any spaces at
  its ends. A blank name gives "Our neighborhood".

### Undo

- Undo keeps 200 steps, and each key press on a slider is one.
- One undo brings back all that a stroke changed, with its assignments.
- Typing or a stroke of the keys that's saved by the next change is its own, earlier step, by finger
  as by mouse. A field that goes back to the plan's value makes no step.
- A reload or another tab's save empties the history.

### Saving

- Tabs share one plan, and a tab that slept through another's save catches up.
- If the browser can't save, the page says so, and asks before it's closed.
- If the saved plan can't be read, the page says so and shows the example. **Download the unreadable
  plan** gives its text exactly as it was. That stays in the Plan menu after later changes and
  reloads. If there have been several, it gives the latest, whichever tab or version met it.
- A file's map has a character for each cell, as sketch.stet lists. A cell with both a hydrant and a
  corner is `B` on lawn, `b` on pile lawn, `*` on pavement and `&` on a building.
- A file lists each assigned cell, as in `{"column": 3, "row": 1, "to": "B"}` or `"to": "trucks"`,
  counting from 1. It gives Push past the curb as `"curb_feet"`. An older plan that lacks these opens
  with no assignments, and at 0 ft.
- A plan from a file or from the browser is refused, and a refused file changes nothing, if:
  - a storm, a thaw or a setting has a value that the page doesn't allow, or the winter is too long;
  - it lacks any setting of the contract but Push past the curb;
  - it assigns an unplowed cell, assigns a cell twice, or assigns to a pile that isn't there;
  - it has a name that the page doesn't know, even inside a storm, or gives a name twice.

## What's proved, and what's only tested

### Proved

These are proved for every plan. The proofs cover the working out of the answers, and don't say that
the code never crashes or always finishes.

| Rule | What's proved | Files |
|-|-|-|
| Snow is never pushed through a building or a hydrant | Snow goes to a pile only by a route. No route, and no path that Look gives, has such a cell. A pile is one whole connected patch. | routes, piles, layout, traffic, inspection |
| A push leaves the pavement only near its pile | A route keeps to Push past the curb, crosses no pile, and has the fewest unpaved cells for its length. | terrain, routes, layout |
| Snow is never piled on a keep-clear cell | No pile has one, and all other pile lawn is in exactly one pile. | neighborhood, piles, layout |
| A hydrant never rubs out a corner | On one cell, the two marks go on in either order, erasing a new hydrant restores what was there, and only Eraser takes a mark off. | brush |
| A pile never exceeds its capacity | It holds after every unit and thaw, at the plan's pile height. | ledger, season |
| Cleared = piled + melted + hauled | It holds after every unit and thaw. What's cleared is the plowed cells times the inches fallen. | layout, ledger, season |
| The winter is the plan's | It starts on bare ground, and takes the storms and thaws in order. Only a thaw melts snow, by its percentage. | season, forecast |
| Snow goes to a nearby pile with room | Routes are the shortest, and are found just when they're in reach. Each unassigned inch goes to the nearest pile with room, by letter in a tie, and is hauled only if there's none. | routes, layout, traffic, season |
| Assigned snow goes where it's sent | It goes to its pile whenever that's in reach and has room. The trucks' snow is never piled. | layout, traffic, season |
| An assignment stays with its pile | Carrying assignments over to a changed map follows the rules above. | assignments, piles |
| Send to's pick stays with its pile | Carrying a pick over to a changed map follows the rules above. | destinations, piles |
| Only plowed cells are assigned, to piles that are there | It's true of every plan that opens, and no stroke makes it false. | assignments, plan, brush |
| The contractor can follow a color to its pile | Wherever the route to a cell's first pile leaves that zone, a line carries it on with no gap. | crossings, zones, routes |
| Each cell's snow adds up to the storm's totals | A cell sends off just the storm's depth, and a pile gains just what's sent to it. | traffic, season |
| The map follows the snow | Each plowed cell is in its right zone, or is marked as hauled. Look's paths lead from their cell to a pile, within the limits of a push. | zones, inspection |
| There are enough trucks | Each storm's truckloads hold what it hauls, and one fewer wouldn't. | equipment, season |
| The right pile is named | The forecast names the earliest overflow, with every pile that ties. | traffic, forecast |
| A map is never guessed at | Only 26 rows of 48 known characters are read as a map, and every map reads back as itself. | sketch |

### Only tested

- **Against a separate slow model,** on random and extreme plans, tests check what the proofs leave
  out or take as given. One is the order of plowing within an inch, which can change what's hauled.
  The others are the piles' letters, which cells touch, the sizes of a cell, a pile and a truck, the
  winter's totals and cost, the contractor's orders, and Look's sentences and choice of paths.
- **On random plans,** tests follow the contractor's arrows and lines to their piles, and check that
  no two lines share a lane and that labels keep off the pavement.
- **On the page,** tests read back what's drawn and worded. They also check that each stroke and
  setting makes the plan you meant, that assignments and the pick are carried over at every change,
  and the rules on strokes, fingers, typing, Undo and saving, with two tabs as well as one.

The reasons for refusing a plan are checked whenever one is read, but it's only tested that a whole
plan, or an older one, opens as it was saved. Touch has been tried only in Chromium's emulation, with
no on-screen keyboard. That a save outlasts a killed browser was tried by hand.

## Where things are in the code

Everything is in site/src. app.stet puts the page together, commands.stet runs its shortcuts, views/
has what's drawn, and state/ has what changes. The other files are the rules, with their claims.

| Subject | Files |
|-|-|
| The plan and its file | plan, neighborhood, sketch, weather, equipment, assignments |
| The tools, and where they send snow | brush, destinations |
| Piles and routes | grid, piles, terrain, routes, layout |
| Playing out a winter | season, ledger, traffic, forecast |
| What the maps show | zones, crossings, labels, shapes |
| What the page says | wording, inspection, orders |
| Undo and previews | state/desk |
| Saving in the browser | state/saves, state/save_places, state/unreadable |
| The tool, the pick and the stage on show | state/painting, state/pick, state/playback |
| Which pointer may paint | state/map_holder |
| Ending an unfinished edit | state/unfinished |

A rule's tests are beside it, and comparison.tests checks whole forecasts against slow_model.tests.
app.tests covers the page as a whole, and each other subject has one file, such as typing_page.tests.
Shared helpers are in the files whose names end in helpers.tests.

The page uses Stet's look, data_table, sortable, zoomable, undo, uploads, icons, dialog, toasts,
tabs, menus, tooltips and shortcuts. It leaves out extra/panes, whose panes fill a fixed frame,
because this page scrolls and becomes one column on a phone. Send to uses radio buttons in place of
menus' Select, so that the piles' colors stay in sight as a key to the marks.
