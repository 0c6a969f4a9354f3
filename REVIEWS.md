# Reviews

Each is of the page as it was then. "Limits" in README.md has the bugs and the cases that remain.

## 2027-01-09, at ee0bea9

Tried in Chromium with real clicks, keys and pastes, in windows from 390 to 1,920 pixels wide:
"Pack in cartons of" with sorts, filters, Undo and a second tab; about 30 awkward lists; odd text in
the carton fields; damaged and full storage; the largest sizes; and 5,000 titles, exported and
pasted back. The exported packing, sharing and status of 4,000 random titles in 40 warehouses all
agreed with a separate model. No proved rule failed, and nothing was slow.

### Bugs

Each starts from a first visit's samples. Undo takes back the wrong changes, if they're noticed.

1. **In a sorted grid, a click that ends some typing picks another title, which gets the next
   entry.** Sort by "Books per carton", fewest first. Click Night Ferry, and type 12 in "Pack in
   cartons of" without Enter. Click The Salt Road's print run, and type 15000 and Enter.
   - Right: The Salt Road has 15,000, since that's the cell that was clicked. It does if Enter is
     pressed after the 12.
   - Seen: The Salt Road keeps 12,000. A Field Guide to Weather's 4,500 is overwritten with 15,000,
     and its 5 floor spaces become 14. There's no warning.
   - A cell does it too. Sort by "Floor spaces", type 25000 over Letters from the Delta's print run
     without Enter, click Otto Counts the Stars' print run, and type 16000 and Enter. Atlas of Lost
     Rivers gets it, and goes from 6 spaces to 50.
2. **Under a filter or a search, clicking a carton can swap the panel to another title, which gets
   the next click or number.** Type a thickness of 20.5 for Night Ferry, and filter by "Packing
   changed". Pick A Field Guide to Weather, click Small, and enter 8 in "Pack in cartons of".
   - Right: the Field Guide is 8 in Small, and Night Ferry is untouched. README.md says that a row
     that you edit stays in view, and it does when the number is entered first.
   - Seen: the Field Guide's row goes at the click, and Night Ferry is saved as 8 in Folio.
   - One double click on Small there puts both titles in Small. Likewise, search for "Wide", pick
     Winter Kitchen and double-click Folio: Otto Counts the Stars is put in Folio too.
3. **A click on a carton is lost if the number just typed adds or removes a notice.** In a window of
   1366 × 768, pick A Field Guide to Weather, type 12 in the box without Enter, and click Wide.
   - Right: 12 in Wide, in 7 spaces, since "clicking another carton keeps the number" (TICKET.md).
     That's what it gives after Enter, or at 1440 × 900.
   - Seen: the list jumps as the button goes down, and the title is 12 in Royal, "Chosen by hand",
     in 6 spaces. Clicks were also lost at 1280 × 720, 1024 × 768 and 390 × 800, as with Night
     Ferry, 36 and Wide.
4. **A size that's headed as height × width is read as width × height.** Paste
   `Title,Size (H x W)` and, under it, `A Field Guide to Weather,234 x 156`.
   - Right: it's still 156 wide and 234 high, or else the column is left out and named.
   - Seen: it's saved as 234 wide and 156 high, and marked "Measure again" though the book hasn't
     changed. Its packing is the same.

### For the owner to decide

These were all seen, and may be deliberate.

- **A blank cell that's pasted in the grid erases a measurement.** Paste 20.1, a blank line and 19.5
  on The Salt Road's thickness. The Field Guide loses its 24.5 and its flag, and goes from 5 spaces
  to 4. In "Paste titles", a blank keeps the measurement.
- **A second column for a field is dropped without a notice.** Under
  `Title,Size,Pages,Paper,Caliper,Print run`, the row `Wren,129x198,400,80,110,20000` takes 80 as
  the paper's µm, and needs 10 spaces. At the caliper of 110 it needs 14. "Order qty" hides a later
  "Print run" in the same way. Only the column's menu shows it, as "Leave out".
- **The best packing only tries cartons that are filled to the brim.** A book of 129 × 198, measured
  at 20 mm and 580 g, with a print run of 3,240, is given 3 spaces. At 18 in Small it needs 2.
- **A number that's too large keeps its carton** (README.md's open question). Enter 24 for The Salt
  Road: it stays 20 in Small, with a notice, though Wide takes 24.
- **A title that has no estimate is never flagged.** A book of 129 × 198 and 290 g with no pages,
  remeasured from 20 to 21 mm, goes from 20 to 18 in a carton, and still says "Measured". SPEC.md
  says that a measured value "flags any changed packing".
- **Measurements stay with a name, or with a row.** A pasted "Letters from the Delta" of 189 × 246
  and 600 pages is packed at the old book's 14 mm and 335 g, though it's marked "Measure again". A
  column of names that's pasted on the Title column renames those rows, with no mark.
- **A number that CSV splits at its comma can be taken in.** `Night Ferry,12,000` under
  `Title,Print run,Pages` makes its print run 12. The dialog only complains of the pages.

## 2027-01-09, at 85e5103

A second look, at what the review above left, so its findings aren't repeated. Tried in Chromium:
emulated touch at three sizes, double clicks, the pallet's fields with Undo and Escape, pastes into
open cells and blocks, scrolling or resizing during an edit, a second tab that changes the row being
edited, printing 67 to 1,507 titles, odd names exported and pasted back, and about 45 more lists.
No proved rule was seen to fail. No real touch screen or spreadsheet was used.

### Bugs

Each starts from a first visit's samples. `⇥` is a tab, and `⏎` a line break.

1. **A column that's headed as an estimate replaces a real measurement.** In "Paste titles", paste
   `Title,Spine (approx)` and, under it, `A Field Guide to Weather,22.6`.
   - Right: it keeps its measured 24.5 mm, since "measured values always take priority over
     estimates" (SPEC.md). It does under "Estimated spine".
   - Seen: 22.6 is saved as measured, with no notice. "Packing changed" becomes "Measured", and it's
     18 in Royal, in 4 spaces. The real book goes 16 to that carton, and needs 5. "Planned spine"
     and "Approx weight" do the same.
2. **On a touch screen, tapping another row throws away what was just typed.** Tap Night Ferry, tap
   "Pack in cartons of", type 30, and tap Winter Kitchen.
   - Right: Night Ferry is 30 in Royal, in 12 spaces, as it is with a mouse, or after Enter.
   - Seen: it's still 33, in 11 spaces, and its box is empty. There's no message.
   - Cells do it too. Double-tap The Salt Road's thickness, type 21.5, and tap Night Ferry's. The
     measurement is dropped, with only "“21.5” wasn't kept" under the grid. A tap in the same row
     keeps it. A carton's height is lost in the same way.
3. **An estimated print run or page count is dropped without a notice.** Paste
   `Title,Pages,Estimated print run` and, under it, `Night Ferry,416,60000`.
   - Right: 60,000 and 26 spaces, or else a notice. README.md says that the dialog names a column
     that it leaves out if nothing else fills its field, and it does name "Forecast print run".
   - Seen: it offers "Update 1 title", and Night Ferry stays at 25,000 and 11 spaces. Only the
     column's menu says "Leave out". "Est. pages", "Print run*", "Spine/mm", and "Print run" with a
     no-break space go the same way.
4. **An inch mark in one row cuts another row in two, if that has a cell of two lines.** Paste
   `Title⇥Notes⇥Print run⏎Night Ferry⇥"Reprint⏎Rush"⇥60000⏎The Salt Road⇥6" x 9"⇥12000`, which has
   only the two-line cell in quotes, as a spreadsheet may copy it.
   - Right: Night Ferry has 60,000 and 26 spaces, as it does if the other note is `6 x 9`.
   - Seen: it counts as updated, but keeps 25,000 and 11 spaces, and a title called `Rush"` is
     added. There's no notice. A note or a name such as `The "Lark"` does the same.
5. **Ctrl+Z in a pallet's field shows the old limit, while the plan keeps the new one.** In "Cartons
   and pallet", type 1800 over the height limit, and press Enter, Ctrl+Z and Escape.
   - Right: the limit is 1,400 again, as the field says, and the total is 46 spaces. It is if you
     leave by "Done".
   - Seen: the field says 1400, but 1,800 stays saved. The total is 38, and The Salt Road's pallet
     is 1,662 mm high.
6. **A column that's pasted into an open cell is joined into one number.** Double-click The Salt
   Road's print run, select its text, paste `750⏎500⏎`, and press Enter.
   - Right: two titles get 750 and 500, or else the paste is refused.
   - Seen: the cell shows `750 500`, and saves 750,500, in 417 spaces. Likewise, three names that
     are pasted after "Add a title" become one title, "Owl Rook Tern".
7. **A double click on "Remove title" removes two titles.** Pick Night Ferry, and double-click it.
   - Right: only Night Ferry goes, just as a double click on "Still right" accepts only one title.
   - Seen: Winter Kitchen goes too, though it was never picked. Each gets a toast, and one Undo
     brings back only Winter Kitchen.
8. **Half of a size that can't be read is saved.** Paste `Title,Dimensions` and, under it,
   `The Salt Road,198mm x 129mm x 20mm`.
   - Right: the cover stays 129 × 198, since the dialog says that the cell will be left out.
   - Seen: the notice quotes only `129mm x 20mm`, and the 198 is saved as the width. The book is
     198 × 198, and its 7 spaces become 14.

### For the owner to decide

These were all seen, and may be deliberate. The paste dialog previews the first three.

- **Headings that aren't recognized put an update in the wrong fields.** Under
  `Title⇥Print run⇥2026 sales`, the row `Night Ferry⇥800⇥500` is read as a cover of 800 × 500. A
  caption such as "Spring 2027" above the headings does the same. The notice is only about the
  heading row's cells, and `Night Ferry⇥384` by itself is a width, with no notice.
- **A book's figure and its paper's can be mixed up, with no notice.** Under `Title⇥Thickness`, 72
  for Atlas of Lost Rivers is its paper's µm. Under `Paper,Weight,Caliper`, the cells
  `Munken,80,110` make a book of 400 pages weigh a measured 80 g.
- **A binding that isn't known lets a hardback overwrite its paperback.** A "Night Ferry" of
  156 × 234 and 2,000 copies, bound as "Jacketed hardback", updates the paperback of 25,000. The
  notice is only about that cell. As "Hardback", it's added as another title.
- **The filter can't find every title that's "Not counted".** Delete A Field Guide to Weather's
  print run. The totals say "Not counted 1", but its status is still "Packing changed", and the
  filter has 0 under both "Incomplete" and "Doesn't fit".
- **Escape drops a pallet's limit that was typed without Enter,** and closes the dialog with no
  message. A click outside the dialog keeps it.
