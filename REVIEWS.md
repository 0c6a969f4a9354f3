# Reviews

## 2027-01-09, at ee0bea9

Tried in Chromium with real clicks, keys and pastes, in windows from 390 to 1,920 pixels wide:
"Pack in cartons of" with sorts, filters, Undo and a second tab; about 30 awkward lists; odd text in
the carton fields; damaged and full storage; the largest sizes; and 5,000 titles, exported and
pasted back. The exported packing, sharing and status of 4,000 random titles in 40 warehouses all
agreed with a separate model. No proved rule failed, and nothing was slow.

### Bugs

Each starts from a first visit's samples. Undo takes back the wrong changes, if they're noticed.

1. **In a sorted grid, a click that ends some typing picks another title, which gets the next
   entry.** Sort by "Books per carton", fewest first. Click Night Ferry, and type 12 in "Pack in
   cartons of" without Enter. Click The Salt Road's print run, and type 15000 and Enter.
   - Right: The Salt Road has 15,000, since that's the cell that was clicked. It does if Enter is
     pressed after the 12.
   - Seen: The Salt Road keeps 12,000. A Field Guide to Weather's 4,500 is overwritten with 15,000,
     and its 5 floor spaces become 14. There's no warning.
   - A cell does it too. Sort by "Floor spaces", type 25000 over Letters from the Delta's print run
     without Enter, click Otto Counts the Stars' print run, and type 16000 and Enter. Atlas of Lost
     Rivers gets it, and goes from 6 spaces to 50.
2. **Under a filter or a search, clicking a carton can swap the panel to another title, which gets
   the next click or number.** Type a thickness of 20.5 for Night Ferry, and filter by "Packing
   changed". Pick A Field Guide to Weather, click Small, and enter 8 in "Pack in cartons of".
   - Right: the Field Guide is 8 in Small, and Night Ferry is untouched. README.md says that a row
     that you edit stays in view, and it does when the number is entered first.
   - Seen: the Field Guide's row goes at the click, and Night Ferry is saved as 8 in Folio.
   - One double click on Small there puts both titles in Small. Likewise, search for "Wide", pick
     Winter Kitchen and double-click Folio: Otto Counts the Stars is put in Folio too.
3. **A click on a carton is lost if the number just typed adds or removes a notice.** In a window of
   1366 × 768, pick A Field Guide to Weather, type 12 in the box without Enter, and click Wide.
   - Right: 12 in Wide, in 7 spaces, since "clicking another carton keeps the number" (TICKET.md).
     That's what it gives after Enter, or at 1440 × 900.
   - Seen: the list jumps as the button goes down, and the title is 12 in Royal, "Chosen by hand",
     in 6 spaces. Clicks were also lost at 1280 × 720, 1024 × 768 and 390 × 800, as with Night
     Ferry, 36 and Wide.
4. **A size that's headed as height × width is read as width × height.** Paste
   `Title,Size (H x W)` and, under it, `A Field Guide to Weather,234 x 156`.
   - Right: it's still 156 wide and 234 high, or else the column is left out and named.
   - Seen: it's saved as 234 wide and 156 high, and marked "Measure again" though the book hasn't
     changed. Its packing is the same.

### For the owner to decide

These were all seen, and may be deliberate.

- **A blank cell that's pasted in the grid erases a measurement.** Paste 20.1, a blank line and 19.5
  on The Salt Road's thickness. The Field Guide loses its 24.5 and its flag, and goes from 5 spaces
  to 4. In "Paste titles", a blank keeps the measurement.
- **A second column for a field is dropped without a notice.** Under
  `Title,Size,Pages,Paper,Caliper,Print run`, the row `Wren,129x198,400,80,110,20000` takes 80 as
  the paper's µm, and needs 10 spaces. At the caliper of 110 it needs 14. "Order qty" hides a later
  "Print run" in the same way. Only the column's menu shows it, as "Leave out".
- **The best packing only tries cartons that are filled to the brim.** A book of 129 × 198, measured
  at 20 mm and 580 g, with a print run of 3,240, is given 3 spaces. At 18 in Small it needs 2.
- **A number that's too large keeps its carton** (README.md's open question). Enter 24 for The Salt
  Road: it stays 20 in Small, with a notice, though Wide takes 24.
- **A title that has no estimate is never flagged.** A book of 129 × 198 and 290 g with no pages,
  remeasured from 20 to 21 mm, goes from 20 to 18 in a carton, and still says "Measured". SPEC.md
  says that a measured value "flags any changed packing".
- **Measurements stay with a name, or with a row.** A pasted "Letters from the Delta" of 189 × 246
  and 600 pages is packed at the old book's 14 mm and 335 g, though it's marked "Measure again". A
  column of names that's pasted on the Title column renames those rows, with no mark.
- **A number that CSV splits at its comma can be taken in.** `Night Ferry,12,000` under
  `Title,Print run,Pages` makes its print run 12. The dialog only complains of the pages.
