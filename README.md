# Book Carton And Pallet Table

This page tells a book distributor's planner how much floor new titles will need. You paste their
cover sizes, page counts, paper thicknesses and print runs. It estimates each book, tries the
stocked cartons and four pallet patterns, and shows books per carton, cartons per pallet and floor
spaces. A panel under the grid draws the current title's packing. There's no server, and the plan is
kept in the browser.

It's written in Stet, whose pages are experimental, and it has only been tried in Chromium.

    stet run --watch    # serves it at http://127.0.0.1:8080, and needs Node 22.15 or later
    stet prove          # proves the claims
    stet test           # runs the tests
    stet release        # writes the site to site/dist

## An example

A first visit shows sample titles, cartons and a pallet. Click **Paste titles**, and paste this:

    Title,Size,Pages,Paper µm,Print run
    The Long Tide,129 x 198,304,110,9000
    Harbor Lights,156 x 234,416,100,3000

Tick **Remove the titles that are there now**, and click **Add 2 titles**. They need 8 floor spaces.

| Title | Thickness mm | Weight g | Carton | Books per carton | Cartons per pallet | Floor spaces |
|-|-|-|-|-|-|-|
| The Long Tide | ≈17.4 | ≈357 | Small | 22 | 90 | 5 |
| Harbor Lights | ≈21.4 | ≈630 | Royal | 20 | 70 | 3 |

A value marked ≈ is an estimate. Say that a copy of The Long Tide arrives, and is 21 mm thick. Type
21 over its ≈17.4, and press Enter. Only 18 now go in a carton, so it needs 6 spaces, and the total
is 9. Its row says "Packing changed", and its panel lists what changed. Delete the 21 to go back.

For real work, enter your own sizes and limits in **Cartons and pallet**. **Export** downloads the
plan as CSV.

## Rules that always hold

These are proved:

- Cartons, at their full outside size, never overlap or overhang the pallet, whether it's full, part
  or shared. Stacks of books never overlap or stick out of their carton, and pallets never overlap.
- No carton is over its weight limit, and no pallet is over its height or weight limit, whatever you
  choose. The cartons and the pallet count toward the limits themselves.
- Full pallets, spare cartons and loose books add up exactly to the print run.
- A measured thickness or weight is always the one that's packed, even if it's marked as old.

These are tested:

- A click or an entry changes only the title that you aimed it at, however the rows move. So a
  double click on **Remove title** or **Still right** counts as one click.
- A thickness or a weight that's headed "approx", "planned", "estimated", "estimate" or "est" never
  replaces a measurement, unless you choose that column.
- A pallet's limit that you've entered or undone is the one that the plan uses, however you leave
  the dialog.

## What's proved and what's tested

A proved rule holds for every title, carton and pallet that the page accepts. The proofs cover the
figures and positions that are worked out, and what each kind of change does to the plan. Working
out the titles and the sharing is also proved to end, and never to crash.

All that's on the screen is only tested, as are most of the reading of text, and which title a
control changes. Page tests read back the figures, and measure the drawings of a few packings in
millimeters. Touch is only emulated. The layers, the sharing and the plan's changes are also
compared with slow models, on generated input.

Some things are checked as the page runs. Every number that's typed or pasted has to be in its
range, and a saved plan with a bad range or bad title ids is set aside with a notice. Three checks
only guard against a bug, and would stop that step: a pasted cell isn't blank, a part pallet is
drawn on a space of its own size, and one that isn't shared has no more cartons than a full one.

Nothing can show that an estimate is close to the real book, so measure a copy when one arrives.

## The other rules

Each subject has its proved rules first, and then those that are only tested.

### Estimates and measurements

Proved:

- Whatever wasn't measured is estimated from the title's own leaves and covers, and rounded up to a
  tenth of a millimeter and to a gram. A leaf is two pages. Paper weighs 0.8 g/cm³ unless its g/m²
  is given. A title that has both measurements needs no pages or paper.
- A measurement belongs to one title. No entry in another field, choice, or change to the cartons or
  the pallet alters it.
- A title that has an estimate is flagged exactly when its carton, books per carton, pattern or
  cartons per pallet differ from what the estimate would give with the same choice. Its status is
  "Packing changed", or "Doesn't fit" if it's left with no packing.
- A title is marked "Measure again" exactly when its book differs from when its thickness or its
  weight was measured. A blank field is no difference, and its first value counts as what was
  measured.
- A different measurement is of the book as that entry or pasted line leaves it. Repeating the same
  value isn't measuring again.
- **Still right** accepts both of one title's measurements, and changes nothing else. No choice, and
  no change to the cartons or the pallet, alters a mark.

Tested:

- Covers add 0.6 mm and 600 g/m² to a paperback, and 6 mm and 3,600 g/m² to a hardback. A cover's
  size is rounded up to a millimeter.
- The book is its width, height, pages, paper thickness, paper g/m² and binding. A binding is never
  blank: it's "Paperback" until it's set, and once it's cleared.
- The mark stands beside the row's status. The panel says which measurement is old and what changed,
  and warns of one that's far from its estimate.
- An estimate is copied as a blank, and exported in a column of its own, so that it can't come back
  as a measurement.

### Packing

Click another carton or pattern in the panel to choose it. Enter a number from 1 to 1,000 in **Pack
in cartons of** to set the books per carton. **Use the best packing** drops the whole choice.

Proved:

- A carton's sizes are the room that books may take, with no clearance. Outside, it's larger by one
  board on each side, and by two at the top and at the bottom.
- A carton is filled to your number, or until one more book would be too heavy or have no room.
- Every stocked carton is tried in every pattern, and a title gets a packing if any works. A number
  never takes its packing away. Unless you choose, it gets the one with the most books on a pallet.
- Your choice is followed for as long as it works. After that, the packing keeps your carton if it
  can, then your number, and then your pattern, and is the best that does.
- A title whose status is "Measured" or "Estimated" is counted, and packed as you chose.
- Entering a number sets one title's number and carton, and leaves its pattern. Emptying the box
  drops only the number. Nothing else alters a number, except that **Use the best packing** and
  removing the chosen carton from stock drop the whole choice.

Tested:

- Each pattern finds its fullest layer, of cartons on a pallet or of stacks in a carton. "Filled"
  and "the most books" above go by the layers that are found.
- Cartons stand upright, in whole layers of one pattern. A tie goes to the fuller carton, then to
  the earlier carton, and then to the simpler pattern.
- A number chooses the carton in use. Each carton and pattern in the panel shows what clicking it
  would give, so while there's a number, clicking the carton in use keeps the chosen pattern.
- When a choice is overruled, the panel says so, and shows how many each carton would take. A number
  that's too large stays in its box, and is followed again once it fits.

### Floor spaces and shared pallets

Pallets aren't stacked. A title's remainder is its spare cartons, and one more for any loose books,
and it goes on a part pallet. **Titles on a pallet** is the most titles that may share one, from 1
to 8, and starts at 1. Tick **Keep alone** in a title's panel to leave it out.

Proved:

- Without sharing, a title's floor spaces hold its print run, and one fewer wouldn't. Its part
  pallet is piled no higher than a full one.
- Titles share only if they have the same carton and pattern, none is kept alone, and they're within
  the title limit. The carton of loose books takes a full place, but weighs only itself and those
  books. A part layer is as high as a whole one.
- Every remainder is whole, and on exactly one pallet, which all its titles name if it's shared. A
  full pallet is never shared, and sharing never changes how a title is packed.
- Remainders are sorted from most cartons to fewest, and then as their titles were added. Each goes
  on the earliest pallet that can take it, or else starts one. Shared pallets are named S1, S2 and
  so on, as they were started. That remainders go on in the sorted order is only tested.
- A shared pallet is loaded title by title, from the heaviest full carton to the lightest, and then
  as the titles were added. The cartons of loose books go on last, in the same order. Each layer is
  filled before the next, and no carton floats.
- A part pallet is counted on the row of the title that started it, so another row may show 0. The
  total is the sum of the rows, and is the number of pallets. Sharing never needs more spaces, and
  "Spaces saved" is how many fewer it needs.
- "Not counted" is the number of titles whose floor spaces are blank, which are those that are
  incomplete or fit no carton. The totals for "Packing changed" and "Measure again" count just the
  titles that are flagged and marked.
- No change but its own tick alters a title's "Keep alone".

Tested:

- The total of books leaves out the titles that aren't counted.
- A title that has only loose books is still ordered by what a full carton of it would weigh.
- Any change to the plan may regroup and rename the shared pallets. Sorting, searching and filtering
  never do.
- "Packing changed" compares a title's floor spaces as if it stood alone, and says so if it shares.
  The paste dialog previews each title alone too, under "Spaces if alone" when sharing is on.

### Pasted lists

**Paste titles** takes spreadsheet rows or CSV, with or without headings. Check the columns that it
has guessed before you accept them.

Proved:

- Each line is saved as it was worked out for the preview, and nothing else is added.
- This dialog never erases a measurement, unless you tell it to remove the titles. It only replaces
  one from a line with that title's name.
- No column is guessed to be a book's thickness or weight if its first row has a word for an
  estimate. Finding those words is only tested.
- Every headed column that's left out is named, unless it's one of an export's own results. Telling
  headings from a title's row, and an export from another list, is only tested.

Tested:

- A row updates the title that has its name, and its binding if it gives one, and keeps whatever the
  row leaves blank. Among titles of one name, it takes the most alike in cover, pages, paper and
  binding, and then goes by their order. A pasted thickness or weight counts as measured.
- A column is only guessed if every word of its heading is known, so "Box qty", "Weight (oz)" and
  "Estimated print run" are left out. So is a second column for a field. "Planned print run" and
  "Approx pages" are taken. No column that's used is named as left out.
- An estimate's heading still counts as a heading. Its column is also left out and named under a
  caption, where the columns go by their order, and when you correct a heading to one.
- A list is taken for an export if it has more than half of an export's headings. So a publisher's
  own "Status" or "Books per carton" is named.
- A lone "Thickness" is the paper's if most of its values are like 110 or 0.1, and the book's if
  they're like 25. So a bare 40 is a book in millimeters, unless its heading says "Paper".
- In CSV with headings, a row that has more cells than the headings is left out, even if they're
  blank. The dialog counts such rows, and names the first. A tab-separated row is never left out.

### The grid, saving and the export

These are all only tested, except that the export's text under "Floor spaces", "Status", "Measure
again" and "Shared pallet" is proved.

- You type as in a spreadsheet, where `12,000`, `6 in` and `0.1 mm` are understood. A click on
  another cell keeps what you were typing. A block that's pasted in the cells is one edit.
- A paste of several columns that starts in the Title column opens the paste dialog, even from a
  name that's being typed, and changes nothing until it's accepted there. A name that reads as a
  whole row, such as `Wren,129,198`, is refused.
- A title that you edit, repack or tick stays in view until you change the search or the filter. The
  totals and the filter's boxes count it as it is now.
- A title shows only its most pressing status. The filters for "Packing changed" and "Measure again"
  find every title that their totals count, whatever its status.
- A search finds a shared pallet by its whole name, so S1 doesn't find S10. It still finds a title
  that has those letters in its own name.
- The whole plan is saved, with its marks, ticks and numbers, and a second tab shows the same one. A
  plan from an earlier release opens with no marks, numbers or sharing if it had none.
- Undo takes back the last 100 changes, until the page is reloaded or another tab changes the plan.
  In a pallet's field, Ctrl+Z drops any unfinished typing, or else is the plan's Undo.
- The export has each title's fields and then its results, and ends with "Measure again" ("Yes" if
  it's marked), "Shared pallet", "Loading order" and "Keep alone". Only the fields are read back, so
  a title that's added from an export has no mark, tick or number.

## Known bugs

Each bug and limit starts from a first visit's samples, and its list goes in **Paste titles** unless
it says otherwise. `⇥` is a tab, and `⏎` is a line break.

- **In a small window, a click on a carton is lost if it ends a number that adds or removes a
  notice.** At 1366 × 768, pick A Field Guide to Weather, type 12 in "Pack in cartons of" without
  Enter, and click Wide. It's 12 in Royal, and should be 12 in Wide. Press Enter first.
- **A size that's headed "H x W" is read as width × height.**
  `Title,Size (H x W)⏎A Field Guide to Weather,234 x 156` makes it 234 wide, and marks it.
- **An inch mark or a quoted word in one tab-separated row cuts in two any row that has a cell of
  two lines.** `Title⇥Notes⇥Print run⏎Night Ferry⇥"Reprint⏎Rush"⇥60000⏎The Salt Road⇥6" x 9"⇥12000`
  leaves Night Ferry at 25,000, and adds a title called `Rush"`.
- **A column that's pasted into an open cell is joined into one value.** Double-click The Salt
  Road's print run, select its text, paste `750⏎500⏎`, and press Enter. It becomes 750,500.
- **Half of a size that can't be read is saved.**
  `Title,Dimensions⏎The Salt Road,198mm x 129mm x 20mm` makes its width 198, though the dialog says
  that the cell will be left out.
- **A list with no headings gets a stray notice if an unused cell of its first row says
  "Estimated",** as in `Wren,129,198,352,110,9000,PB,60,,,Estimated`. It changes no data.

## Limits

Pasting:

- Titles are matched by name, even at another size.
  `Title,Size,Pages⏎Letters from the Delta,189x246,600` is packed at the old book's 14 mm and 335 g,
  though it's marked "Measure again".
- A binding that isn't known is left out with a notice, so its row can update another edition.
  `Title,Print run,Binding⏎Night Ferry,2000,Jacketed hardback` updates the paperback.
- Headings that aren't recognized, or that are under a caption such as "Spring 2027", are read as a
  title, and the columns go by their order. `Title,Print run,2026 sales⏎Night Ferry,800,500` gives
  it a cover of 800 × 500.
- Of two columns for one field, the first is used, and the other is named.
  `Title,Paper stock,Paper thickness⏎Night Ferry,80,110` makes its paper 80 µm.
- A book's figure and its paper's can be mixed up, with no notice.
  `Title,Thickness⏎Atlas of Lost Rivers,72` sets its paper's µm, and
  `Title,Paper,Weight⏎Night Ferry,Munken,80` makes the book weigh 80 g.
- In CSV, a split at a comma can't be seen if it leaves no extra cell, or if there are no headings.
  `Title,Print run,Pages⏎Night Ferry,12,000` gives a print run of 12.
- A paste straight into the grid is like typing. So `20.1⏎⏎19.5` on The Salt Road's thickness erases
  the next title's measured 24.5. `Owl⏎Rook` on its name renames two titles, which keep their
  measurements and get no mark.
- In the grid, a comma only makes columns in a line that has a cover size or headings. So
  `Wren,5000` on the Title column is one name.

Packing:

- The best packing only tries cartons that are filled to the brim.
  `Title,Size,Print run,Spine,Weight⏎Wren,129x198,3240,20,580` gets 3 spaces, but needs only 2 in
  cartons of 18.
- "Packing changed" only compares with the estimate, so a title that has none is never flagged.
  Change that Wren's thickness to 21. It goes from 20 to 18 in a carton, and still says "Measured".
- Only whole layers of full cartons are tried, in four patterns, and a cleverer one may hold more.
  With a weight limit of 50 kg, one layer is too heavy, so every title "Doesn't fit".
- A number that's too large keeps its carton. Enter 24 for The Salt Road, and it stays 20 in Small,
  with a notice, though Wide takes 24.
- A title that has no packing has no drawing, and so no "Pack in cartons of". Pack Night Ferry in
  cartons of 30, and enter a thickness of 300. The box goes, and is back with 30 once that's
  deleted.
- Sharing takes the first pallet that has room, and never repacks a title to suit another. So two
  remainders in different cartons take two spaces, however small they are.

The page:

- The filter can't find every title that's "Not counted". Delete A Field Guide to Weather's print
  run, and it's only under "Packing changed".
- Under the "Measure again" filter, **Still right** takes its title out of view, and the panel moves
  on to the next. To see it, first change the pages of the two measured titles.
- Escape drops a pallet's limit that was typed without Enter, though a click outside the dialog
  keeps it. Type 1800 over the height limit, and press Escape. The dialog closes with no message,
  and the limit is still 1,400.
- Undo has one history. Enter a print run, open **Cartons and pallet**, and press Ctrl+Z in the
  height limit's field. That takes back the print run.

## The code

It's all in site/src, where each file starts by saying what it's for, and each proved rule is a
`claim` beside its code.

| Subject | Its main files, in the order to read them |
|-|-|
| Packing one title | book, layer, patterns, filling, loading, print_run, proposal, title, outcome, status |
| Sharing and the totals | part_pallet, sharing, totals |
| Where cartons are drawn | solids, unshared_piles, shared_piles |
| Reading a list | amounts, entry, covers, headings, sheet, guesses, pasted, arrivals |
| The saved plan, and its Undo | plan, desk |
| The grid | typed, rows, rows_in_view, title_cursor, pressing, title_grid |

The views start at app. A method that's added to Plan has to prove that it keeps every measurement,
mark, tick and number. Tests are filed by subject, and share the helpers in fixtures.tests and
driver.tests. Spec functions and slow models stay apart from the code that they check.

The page uses Stet's look, data table and grid, panes, undo, dialogs, popover, toasts, tooltips,
shortcuts and icons. It doesn't use these parts:

- The comparison of cartons is a set of buttons, and the sum of a print run is four fixed lines. A
  shared pallet's titles and layers are short lists in a fixed order. So none is an
  extra/data_table.
- The drawings are simple, and grow with the panel, so they don't need extra/zoomable.
- Titles are put in order by their columns, and not with extra/sortable.
- Lists are pasted, and there's no server for uploads to send a file to.
