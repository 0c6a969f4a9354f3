# Book Carton And Pallet Table

A page for a book distributor's planner. Paste the cover sizes, page counts, paper thicknesses and
print runs of new titles. It estimates each book, tries the stocked cartons and four pallet
patterns, and shows books per carton, cartons per pallet and floor spaces, with drawings for the
current row. It has no server, and keeps the plan in the browser.

It's written in Stet, whose pages are experimental. This one has only been tried in Chromium.

    stet run --watch    # serves it at http://127.0.0.1:8080, and needs Node 22.15 or later
    stet prove          # proves the claims
    stet test           # runs the tests
    stet release        # writes the site to site/dist

## Using it

- **Paste titles** takes spreadsheet rows or CSV, with or without headings, and previews them. A
  title that's already listed is updated, and keeps whatever the list leaves blank. The first
  visit's titles are samples, which that dialog can remove. Check the columns that it has guessed.
- **Type in the grid** as in a spreadsheet. `12,000`, `6 in` and `0.1 mm` are understood. A row
  that you edit stays in view until you change the search or the filter. A click on another cell
  keeps what you were typing, and picks the title that you pressed on, wherever its row then moves.
- **A value marked ≈ is an estimate.** Type a measured thickness or weight over it, and delete that
  to go back. If the packing changes, the row is flagged, and the panel below says how.
- **"Measure again"** marks a title whose book has changed since it was measured. Type the new
  measurement, or click **Still right** in the panel.
- **Click another carton or pattern** under the drawings to use it for that title. That keeps its
  row in view too, and so does **Use the best packing**.
- **Pack in cartons of**, under the carton's drawing, sets that title's books per carton.
- **Cartons and pallet** has the warehouse's sizes and limits. Replace the samples with your own.
  In a pallet's field, Ctrl+Z drops any unfinished typing, or else is the plan's Undo.
- **Titles on a pallet**, in that dialog, lets titles share their part pallets. Tick **Keep alone**
  in a title's panel to leave it out.
- **Export** downloads the plan as CSV. Undo takes back the last 100 changes, until the page is
  reloaded or another tab changes the plan.

Three rules always hold:

- A click or an entry changes only the title that you aimed it at. So a double click on **Remove
  title** or **Still right** counts as one click.
- A column with "approx", "planned", "estimated", "estimate" or "est" in its heading never replaces
  a measurement, unless you choose it.
- A limit that you've entered or undone is the one that the plan uses, however you leave the dialog.

## Measure again

A title is marked "Measure again" exactly when one of its measurements is old. A measurement is
always the one that's packed, marked or not.

- A thickness or a weight is old while the title's width, height, pages, paper thickness, paper g/m²
  or binding differs from when it was measured. Each of the two is judged separately.
- A blank field is no difference. If a field was blank at measuring, its first value counts as what
  was measured. A binding is never blank: it's "Paperback" until it's set, and once it's cleared.
- A different measurement, typed or pasted, is of the book as that whole edit leaves it. Repeating
  the same value isn't measuring again.
- The mark stands beside the row's status, and the panel says which measurement is old and what
  changed. **Still right** accepts both measurements for the book as it is now.
- The totals count the marked titles, the filter finds them, and a column of the export says "Yes"
  for them. That column isn't read back, so a title that's added from an export starts unmarked.
- Marks are saved, and follow Undo and Redo. A plan that was saved before there were marks opens
  unmarked, and later changes mark it.

## Pack in cartons of

The box takes a whole number from 1 to 1,000. It starts empty, also in a plan that was saved before
there was one, and then cartons are filled as far as they can be.

- Entering a number chooses the carton in use, and packs that many books in each full carton. A
  pattern that was chosen stays, or else it's that carton's best for the number. Every other figure
  follows from it, and "Packing changed" compares with the estimate packed to the same number.
- Clicking a carton or a pattern keeps the number, and each shows what clicking it would give. So
  while there's a number, clicking the carton in use keeps the chosen pattern too.
- The number stays through changes to the title, the cartons and the pallet. It's saved, and follows
  Undo and Redo. The export has the books that are packed, and that column isn't read back.
- Emptying the box leaves the carton and any pattern chosen. "Use the best packing" drops them all,
  and so does removing the chosen carton from stock.
- A number that's too large keeps its carton, and fills it as far as its room and weight limit
  allow. The choice is overruled, and the panel says so, and lists the cartons that would take the
  number. The number stays in the box, and is followed again once it fits.
- If the chosen carton can't be used at all, the best one that takes the number stands in for it, or
  else the best of all.

## Shared pallets

"Titles on a pallet" is the most that may share one, from 1 to 8. It starts at 1, also in a plan
that was saved before there was sharing.

- A title's remainder is its spare cartons, and one more for any loose books. That carton takes a
  full place, and weighs only itself and those books. A remainder is never split, and a full pallet
  is never shared.
- Titles share only if they're in the same stocked carton and the same pattern. One that isn't
  counted takes no part, and one that's ticked "Keep alone" has its own part pallet.
- Remainders are taken from most cartons to fewest, and a tie goes to the title that was added
  first. Each goes on the earliest-started pallet that can take it within the height, weight and
  title limits, or else starts a new one. A part layer is as high as a whole one.
- The pallets that end with several titles are S1, S2 and so on, in the order they were started.
  Any change to the plan may regroup and rename them. Sorting, searching and filtering never do.
- Full cartons go on first, title by title, from the heaviest full carton to the lightest, and a tie
  goes to the title that was added first. The cartons of loose books go on last, in the same order.
  Each layer is filled before the next begins.
- A shared pallet's floor space is counted on the row of the title that started it, so another row
  may show 0. "Spaces saved" is against no sharing.
- The export has the rows' floor spaces, and ends with "Shared pallet", "Loading order" and "Keep
  alone", which aren't read back. A pasted update leaves a tick as it is. The setting and the ticks
  are saved, and follow Undo and Redo.
- "Packing changed" compares a title's floor spaces as if it stood alone, and says so if it shares.

## The rules

The rules in these tables are proved, for every title, carton and pallet that the page accepts. Each
names its files in site/src.

The proofs cover the figures and positions that are worked out, and what each kind of change does to
the plan. They don't cover the screen, most of the reading of text, or which title a click or an
entry goes to. Those are only tested, and "Limits" has the bugs that are known in them.

| Packing | Where |
|-|-|
| Cartons, at their full outside size, never overlap or overhang the pallet. That includes a part pallet, which is piled no higher than a full one unless it's shared. | layer, loading, part_load |
| Stacks of books never overlap or stick out of their carton, and pallets never overlap on the floor. | layer, filling, solids |
| No stack is taller than its carton, and no carton is over its weight limit, counting the carton itself. | filling |
| No pallet is over its height or weight limit, counting the pallet and the cartons themselves, even with a packing or a number that you chose. | loading, warehouse |
| Full pallets, spare cartons and loose books add up exactly to the print run, with or without a number. Without sharing, the floor spaces hold it all, and one fewer wouldn't. | print_run, outcome, rows |
| With no number, a carton is filled until one more book would be too heavy, or no stack has room for it. | filling |
| Every stocked carton is tried in every pattern, and a title gets a packing if any of them works. Unless you choose, it gets the one with the most books on a pallet. Only full cartons are compared, so a smaller number can do better. | proposal, loading, patterns, outcome |
| Your choice is followed for as long as it works. After that, the packing keeps your carton if it can, then your number, and then your pattern, and is the best that does. | proposal, outcome |
| Working out the titles and the sharing always ends, and never crashes. | outcome, sharing |

| Pack in cartons of | Where |
|-|-|
| Each full carton has just that number of books, as long as the chosen carton holds that many and can go on the pallet. It never has more. If it has fewer, the status isn't "Measured" or "Estimated". | filling, proposal, outcome |
| A title that has a packing without a number has one with any number. | proposal, outcome |
| Entering a number sets one title's number and carton, and leaves its pattern. Emptying the box drops only the number. | plan |
| No other change alters a title's number, except that "Use the best packing" and removing its carton drop the whole choice. | plan, arrivals, entry |

| Measurements | Where |
|-|-|
| A measured thickness or weight is the one that's packed. Whatever wasn't measured is estimated from the title's own fields, by the formulas below. | book, title, outcome |
| A measurement that's entered is stored for one title. It isn't altered by an entry in another field, a choice, or a change to the cartons or the pallet. | entry, plan |
| **Paste titles** never erases a measurement, unless you tell it to remove the titles, and only replaces one from a line with that title's name. A paste straight into the grid's cells is like typing, so there a blank does erase one. | arrivals, plan |
| **Paste titles** saves each line as it was worked out for the preview, and adds nothing else. | arrivals, plan |
| A title that has an estimate is flagged exactly when its carton, books per carton, pattern or cartons per pallet differ from what the estimate would give with the same choice. Its status is "Packing changed", or "Doesn't fit" if it's left with no packing. | outcome, rows, report |
| A title is marked "Measure again" exactly when its book differs from when one of its measurements was taken. A blank field is no difference, and its first value counts as what was measured. | makeup, title, rows, report |
| A different measurement is of the book as that entry or pasted line leaves it. Repeating the same value isn't measuring again. | title, arrivals, plan |
| "Still right" unmarks one title, and changes nothing else. No choice, and no change to the cartons or the pallet, alters a mark. | plan |

| Pasted columns | Where |
|-|-|
| No column is guessed to be a book's thickness or weight if its first row has one of the five words for an estimate. Finding those words is only tested. | pasted |
| Every headed column that's left out is on the notice's list, unless it's one of an export's own results. Telling headings from a title's row, and an export from another list, is only tested. | pasted |

| Sharing | Where |
|-|-|
| No shared pallet is over the height, weight or title limit. Its titles have the same carton and pattern, and none is kept alone. | part_pallet, sharing |
| Every remainder is whole, and on exactly one pallet. All the titles on a shared pallet name it, and sharing never changes how a title is packed. | sharing |
| Remainders are sorted from most cartons to fewest, and then as their titles were added. Each goes on the earliest pallet that can take it, and shared pallets are numbered as they were started. That they go on in the sorted order is only tested. | sharing, part_pallet |
| A shared pallet is loaded with its titles' full cartons, heaviest first, and then their loose books in the same order. Each layer is filled before the next, and no carton overlaps, overhangs, floats or passes the height limit. | part_pallet, shared_load |
| No change but its own tick alters a title's "Keep alone". | plan, arrivals, entry |

| Totals and statuses | Where |
|-|-|
| The total floor spaces are the sum of the rows', and are the number of pallets. A part pallet is counted on the row of the title that started it. | sharing, outcome, rows, report |
| Sharing never needs more floor spaces, and "Spaces saved" is how many fewer it needs. | sharing, outcome |
| "Not counted" is the number of titles whose floor spaces are blank. | outcome, rows |
| The "Packing changed" and "Measure again" totals count just the titles that are flagged and marked. | outcome, rows |
| A title whose status is "Measured" or "Estimated" is counted, and packed as you chose. | outcome |

These are only tested:

- That each pattern finds its fullest layer, of cartons on a pallet or of stacks in a carton. So
  "filled" and "the most books" above go by the layers that are found. They're compared with slow
  models and with answers worked out by hand. A cleverer pattern than these four may hold more.
- The reading of typed and pasted text, and the other guesses at a list's columns. That an estimate
  is also left out under a caption or after a correction, and that no column that's used is named.
  That a paste of several columns on the Title column goes to the dialog, and that a row of CSV that
  outruns its headings is left out.
- That a pasted line finds the title that it should update, and that sizes, pages, paper and print
  runs are stored as they're typed or pasted. The plan is compared with a plain list, over generated
  steps.
- That each control makes the right change to the right title, and that a number chooses the carton
  in use. That Undo, Redo, a reload and a second tab keep measurements, marks, ticks and numbers.
- That a click, a double click or a tap picks the title that was pressed while the rows move, and
  that a repacked title stays in view. That the pallet's fields and the plan agree through Undo and
  Redo. Touch is only emulated.
- Which six fields count as a change to the book, and that a block pasted in the grid is one edit.
- The sharing from start to finish, which is compared with a slow model over generated plans. That
  sorting, searching and filtering leave it alone, and that they find the right titles.
- That each other carton and pattern in the panel shows what clicking it gives, which is tried on
  generated books and numbers.
- The covers' allowances, the last two ways of breaking a tie, the total of books, the warning about
  a doubtful measurement, and the panel's lists of layers and of what has changed.
- The export. Only the text for its "Floor spaces", "Status", "Measure again" and "Shared pallet"
  cells is proved.
- All that's on the screen. Page tests read back the figures, and measure the drawn books, cartons
  and pallets in millimeters, for a few packings that cover the four patterns, and for two shared
  pallets.

These are checked as the page runs:

- The range of each number that's typed or pasted. A saved plan's ranges and title ids are checked
  as it's read, and one that fails is set aside with a notice.
- That a pasted cell isn't blank, that a part pallet is drawn on a space of its own size, and that
  one that isn't shared has no more cartons than a full one. Only a bug could break these, and that
  step would then stop.

Nothing here can show that an estimate is close to the real book. The formulas are rules of thumb,
so measure a copy when one arrives.

## Where the brief was silent

- A paper's thickness is that of one leaf, which is two pages. Covers add 0.6 mm and 600 g/m² to a
  paperback, and 6 mm and 3,600 g/m² to a hardback. Paper is taken to weigh 0.8 g/cm³, unless its
  g/m² is given.
- Covers are rounded up to a millimeter, thicknesses to a tenth of one, and weights to a gram.
- A carton's sizes are the room that books may take, so no clearance is added. Outside, it's larger
  by one board on each side, and by two at the top and at the bottom.
- Cartons stand upright, in whole layers that all have the same pattern. A tie goes to the fuller
  carton, then to the earlier carton, and then to the simpler pattern.
- Pallets aren't stacked. Spare cartons and loose books take one more floor space between them,
  unless they're on a shared pallet that another title started.
- A search finds a shared pallet by its whole name, so S1 doesn't find S10. It still finds a title
  that has those letters in its own name. A title that you tick or repack off that pallet stays in
  view, as an edited row does.
- A title that has only loose books takes its place in the loading order by the weight of a full
  carton too, though its one carton goes on after everyone's full ones.
- The paste dialog previews each title by itself. With sharing on, that column is "Spaces if alone".
- The panel warns of a measurement that's far from its estimate. A title that has both measurements
  needs no pages or paper.
- A pasted thickness or weight of the book counts as measured. An estimate is copied as a blank, and
  exported in a column of its own, so that it can't come back as a measurement.
- A book's thickness or weight that's headed "approx", "planned", "estimated", "estimate" or "est"
  is left out and named, unless you choose that column. Its heading still counts as a heading. This
  also holds under a caption, where the columns go by their order, and for a heading that you
  correct to one of these. "Planned print run" and "Approx pages" are taken, but "Estimated print
  run" is left out and named.
- A pasted row updates the title that has its name, and its binding if it gives one. Where titles
  share a name, it takes the one that's most like it in cover, pages, paper and binding, and only
  then goes by their order.
- A column is only guessed if every word of its heading is known, so "Box qty" and "Weight (oz)" are
  left out. So is a second column for a field.
- The dialog names every headed column that it leaves out, apart from the export's own columns that
  are never read back. A list is taken for an export if it has more than half of an export's
  headings, so a publisher's own "Status" or "Books per carton" is named.
- A lone "Thickness" column is the paper's if most of its values are like 110 or 0.1, and the book's
  if they're like 25. So a bare 40 is a book in millimeters, unless its heading says "Paper".
- A paste of more than one column that starts in the Title column opens the paste dialog, even from
  a name that's being typed, and changes nothing until it's accepted there. One column of names
  renames the titles that it lands on, as typing does, and they keep their measurements.
- In CSV with headings, a row that has more cells than the heading row is left out, even if they're
  blank. The dialog counts such rows, and names the first. A tab-separated row is never left out.
- A name that reads as a whole row of a list, such as `Wren,129,198`, is refused in the grid.
- A title shows only its most pressing status. The "Packing changed" filter finds every title that
  its total counts, including one whose status is "Doesn't fit". A row that stays in view because
  you edited it is counted as it is now, in the totals and beside the filter's boxes.
- A title that's incomplete, or that fits no carton, is left out of the totals, which say how many
  are.

## Limits

- Titles are matched by name. A pasted book that shares its name with a listed one updates it, even
  at another size, and takes over its measurements. A column of names that's pasted on the Title
  column renames those rows, which keep their measurements and get no mark.
- A binding that isn't known, such as "Jacketed hardback", is left out with a notice. So that row
  can update the paperback of the same name.
- A blank cell that's pasted straight into the grid erases a measurement, as typing a blank does.
- Headings that aren't recognized, such as `Title,Print run,2026 sales`, or that are under a
  caption, are read as a title, and the columns go by their order. An update can then land in the
  wrong fields, so check the preview.
- Of two columns for one field, the first is used, though the other is named. So "Paper stock" (80)
  is taken as the paper's µm if it's left of "Paper thickness".
- A book's figure and its paper's can be mixed up, with no notice. A lone "Thickness" of 72 is the
  paper's µm, and a "Weight" of 80 beside "Paper" is the book's.
- "Packing changed" only compares with the estimate. So a title that has no estimate is never
  flagged with it, even when a new thickness moves it to another carton.
- Only whole layers of full cartons are tried. If one such layer is too heavy for the pallet, the
  title "Doesn't fit". The best packing only tries cartons that are filled to the brim, so a smaller
  number in "Pack in cartons of" may need fewer spaces.
- The filter can't find every title that's "Not counted". One that has no print run, but whose
  packing has changed, is only under "Packing changed".
- Escape drops a pallet's limit that was typed without Enter, and closes the dialog with no message.
  A click outside the dialog keeps it.
- Undo has one history. So Ctrl+Z in a pallet's field takes back the plan's last change, even if
  that was made elsewhere.
- Under the "Measure again" filter, **Still right** takes its title out of view, and the panel moves
  on to the next.
- A title that has no packing has no drawing, and so no "Pack in cartons of". It keeps any number
  that it had.
- Sharing takes the first pallet that has room, and never repacks a title to suit another. A
  cleverer sharing may save more.
- In CSV, a split that leaves no extra cell can't be seen. `Wren,12,000` under
  `Title,Print run,Pages` is still a print run of 12. Nor can a split be seen without headings.
- In the grid, a comma only makes columns in a line that has a cover size or headings. So
  `Wren,5000` on the Title column is one name.

These bugs remain from REVIEWS.md, which has their steps:

- In a small window, a click on a carton is lost if it ends a number that adds or removes a notice.
  Press Enter first.
- A size that's headed "H x W" is read as width × height.
- In a tab-separated list, an inch mark or a quoted word in one row cuts in two any row that has a
  cell of two lines.
- A column that's pasted into an open cell is joined into one value, so 750 and 500 become 750,500.
- Half of a size that can't be read is saved: `198mm x 129mm x 20mm` makes the width 198.

## The code

The rules are plain functions, which build on each other in this order: book, layer, patterns,
filling, loading, print_run, proposal, part_pallet, outcome and sharing. plan is the saved document,
and desk has the page's state. The views start at app. A method that's added to Plan has to prove
that it keeps every measurement, mark, tick and number.

It uses Stet's look, data table and grid, panes, undo, dialogs, popover, toasts, tooltips,
shortcuts and icons. These parts were left:

- extra/data_table, for the comparison of cartons and the sum of a print run. The first is a set of
  buttons, and the second is four fixed lines. A shared pallet's titles and layers are short lists
  in a fixed order, and the first is the key to its drawing.
- extra/zoomable, since the drawings are simple, and grow when the divider above them is dragged.
- extra/sortable, since titles are put in order by their columns.
- uploads, which is a queue for sending files to a server. Lists are pasted.
