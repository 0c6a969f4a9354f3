# Book Carton And Pallet Table

A page for a book distributor's planner. Paste the cover sizes, page counts, paper thicknesses and
print runs of new titles. It estimates each book, tries the stocked cartons and four pallet
patterns, and shows books per carton, cartons per pallet and floor spaces, with drawings for the
current row. It has no server, and keeps the plan in the browser.

It's written in Stet, whose pages are experimental. This one has only been tried in Chromium.

    stet run --watch    # serves it at http://127.0.0.1:8080, and needs Node 22.15 or later
    stet prove          # proves the claims
    stet test           # runs the tests
    stet release        # writes the site to site/dist

## Using it

- **Paste titles** takes spreadsheet rows or CSV, with or without headings, and previews them. A
  title that's already listed is updated, and keeps whatever the list leaves blank. The first
  visit's titles are samples, which that dialog can remove.
- **Type in the grid** as in a spreadsheet. `12,000`, `6 in` and `0.1 mm` are understood.
- **A value marked ≈ is an estimate.** Type a measured thickness or weight over it, and delete that
  to go back. If the packing changes, the row is flagged, and the panel below says how.
- **Click another carton or pattern** under the drawings to use it for that title.
- **Cartons and pallet** has the warehouse's sizes and limits. Replace the samples with your own.
- **Export** downloads the plan as CSV. Undo takes back the last 100 changes, until the page is
  reloaded or another tab changes the plan.

## The rules

These are proved, for every title, carton and pallet that the page accepts.

| Rule | Where, in site/src |
|-|-|
| The cartons in a layer have their full outside size, never overlap, and never overhang the pallet. Nor do the stacks of books overlap, or stick out of their carton. | layer, loading, filling |
| No stack is taller than its carton, and no carton is over its weight limit, counting the carton itself. | filling |
| No pallet is over its height or weight limit, counting the pallet itself. That holds for a packing that's chosen by hand too. | loading |
| Full pallets, spare cartons and loose books add up exactly to the print run. The floor spaces hold it all, and one fewer wouldn't. | print_run, outcome |
| A measured thickness or weight is the one that's packed, and an entry in another field never changes it. | outcome, entry |
| A title that has an estimate is flagged exactly when its measurements change the carton, the books in it, the pattern or the cartons on a pallet. | outcome |
| Unless one is chosen by hand, the packing has the most books on a pallet of all those that were found. | proposal |

These are only tested:

- That the search finds each packing that works, and each pattern's fullest layer. It's compared
  with slow models and with answers worked out by hand. A cleverer pattern than these four may hold
  more.
- That a choice is followed for as long as it keeps the limits.
- The estimates' formulas, the reading of typed and pasted text, the totals and the export.
- All that's on the screen. The drawings are made from the proved positions, and page tests read
  them back, along with the figures.

Nothing here can show that an estimate is close to the real book. The formulas are rules of thumb,
so measure a copy when one arrives.

## Where the brief was silent

- A paper's thickness is that of one leaf, which is two pages. Covers add 0.6 mm and 600 g/m² to a
  paperback, and 6 mm and 3,600 g/m² to a hardback. Paper is taken to weigh 0.8 g/cm³, unless its
  g/m² is given.
- Covers are rounded up to a millimeter, thicknesses to a tenth of one, and weights to a gram.
- A carton's sizes are the room that books may take, so no clearance is added. Outside, it's larger
  by one board on each side, and by two at the top and at the bottom.
- Cartons stand upright, in whole layers that all have the same pattern. A tie goes to the fuller
  carton, then to the earlier carton, and then to the simpler pattern.
- Pallets aren't stacked, and titles don't share one. Spare cartons and loose books take one more
  floor space between them.
- A measurement still wins after the page count has changed, and the page warns of that. It also
  warns of one that's far from its estimate. A title that has both measurements needs no pages or
  paper.
- A pasted thickness or weight of the book counts as measured. An estimate is copied as a blank, and
  exported in a column of its own, so that it can't come back as a measurement.
- A pasted row updates the title that has its name, and its binding if it gives one.
- A title that's incomplete, or that fits no carton, is left out of the totals, which say how many
  are.

## The code

The rules are plain functions, which build on each other in this order: book, layer, patterns,
filling, loading, print_run, proposal and outcome. plan is the saved document, and desk has the
page's state. The views start at app.

It uses Stet's look, data table and grid, panes, undo, dialogs, popover, toasts, tooltips,
shortcuts and icons. These parts were left:

- extra/data_table, for the comparison of cartons and the sum of a print run. The first is a set of
  buttons, and the second is four fixed lines.
- extra/zoomable, since the drawings are simple, and grow when the divider above them is dragged.
- extra/sortable, since titles are put in order by their columns.
- uploads, which is a queue for sending files to a server. Lists are pasted.
