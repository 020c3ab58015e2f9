# Snow Pile Planner

Paint your neighborhood, list a winter's storms and thaws, and see which snow pile overflows first
and how many truckloads have to be hauled away. Then print a map for the contractor.

It's a web page with no server, written in Stet. Stet's pages are experimental, and this one has
been tried only in Chromium.

    stet run --watch    # serves the page, with Node 22.15 or later
    stet test           # runs the tests, many of them in Chromium
    stet prove          # proves the claims
    stet release        # writes the site to site/dist

## Using it

1. Start from the example, or choose **Plan → Start a blank map**. Paint pavement, pile lawn,
   buildings, hydrants and corners. The forecast follows the brush, and says what each change saves.
2. Set the storms, the thaws and the contractor's equipment below the map.
3. **Play the winter**, or pick one storm. With **Look**, point at the pavement to follow its snow.
4. Open **Contractor's map**, and print it.

The plan is kept in your browser, and can be saved as a file. The ⓘ button lists the keys.

## The model

The brief leaves these open, so they're this page's choices. The volumes are rough figures for
comparing plans, and haven't been checked against real piles.

- The map is 48 by 26 cells, each 10 ft square. A winter has up to 50 storms and thaws.
- A **unit** is an inch of snow on one cell. Ten plowed units make a cubic yard.
- A **keep-clear cell** is a corner, a hydrant, or one of the eight cells around a hydrant. Pavement
  there is still plowed, and snow may pass over it.
- A **pile** is a connected patch of pile lawn, less its keep-clear cells. It holds 20 units a cell
  for each foot of height. Piles are lettered in reading order, so painting can change the letters.
- A storm is plowed an inch at a time, beginning with the cells nearest to a pile. Each unit goes to
  the nearest pile with room that's within the longest push, measured along the pavement and never
  diagonally. A tie goes to the earlier letter. If there's no such pile, the unit is hauled. A
  cleverer sharing of the piles might haul less.
- A pile **overflows** when it first has to turn snow away. Piles that do so in the same inch tie.
- A thaw melts a percentage of each pile, rounded down. Each storm's truckloads are rounded up.
- After a storm, the map colors each paved cell by where its last inch went. At other times, and on
  the contractor's map, it shows where the next inch would go.

## The rules, and what's proved

These are proved for every map and winter. The proofs don't say that the code never panics or always
finishes.

| Rule | What's proved | In site/src |
|-|-|-|
| Snow is never pushed through a building | A cell's choices are just the piles that it has a route to. A route moves side to side over pavement until it's on its pile. | routes, layout |
| Snow is never piled on a keep-clear cell | No pile has such a cell, and every other cell of pile lawn is in exactly one pile. | neighborhood, piles, layout |
| A pile never exceeds its capacity | It holds after every unit and every thaw, and capacities never change. | ledger, season |
| Cleared = piled + melted + hauled | It holds after every unit and every thaw. What's cleared is the paved cells times the inches that have fallen. | ledger, season |
| Snow goes to a nearby pile with room | Routes are the shortest there are, and within the limit. A cell's choices are nearest first, and the ledger takes the first one with room among those that it's given. A storm hauls nothing unless some cell runs out of piles. | routes, layout, ledger, season |
| There are enough trucks | Each storm's truckloads hold what it hauls, and one fewer wouldn't. | equipment, season |
| The right pile is named | Of the piles' overflows, the page picks the earliest, with every pile that ties. | forecast |

**Only tested:**

- That a storm gives the ledger each cell's own choices, and notes the right storm and inch for each
  overflow. Whole forecasts are compared with a separate slow model, on scrambled neighborhoods.
- That a pile is one connected patch, and the figures for the size of a pile and a truck.
- All that's drawn or worded: the map and its arrows, the gauges, the tables, the cost and the
  contractor's sheet. Page tests read them back against answers that were worked out by hand.
- Painting by mouse, finger and keys, interrupted strokes, undo, files, and two tabs at once.

## The code

The files at the top of site/src are the rules, which have no vars or views, apart from app.stet and
commands.stet, which put the page together. state/ has what changes, and views/ has what's drawn.

The page uses Stet's look, data_table, sortable, zoomable, undo, uploads, icons, dialog, toasts,
tabs, menus, tooltips and shortcuts. It leaves out extra/panes, whose panes fill a fixed frame,
because this page scrolls and becomes one column on a phone.
