// The dialog that takes a pasted list, and shows what it will do before it's done.
import widgets/dialog
import widgets/toasts
import ./arrivals
import ./desk
import ./guesses
import ./headings { Content }
import ./paste_preview { Preview }
import ./pasted
import ./sheet { Sheet }
import ./title_cursor
import ./wording

const example = "Title\tSize\tPages\tPaper µm\tPrint run\nThe Long Tide\t129 x 198\t304\t110\t8,000"

var is_open = false
var text = ""
var has_headings = false
var contents: List<Content> = []
var is_set_by_hand = false
var replaces_all = false

// The text is split only when it changes, and not when the box for headings does.
live split = Sheet(@text)
live sheet = @split.with_headings(@has_headings)
live lines = pasted.lines(@sheet, @contents)
live coming = arrivals.match_up(if @replaces_all { [] } else { desk.titles }, @lines)
live added = @coming.count(it => it.is_new)

pub fn open(pasted_text: Str) {
  (@is_open, @is_set_by_hand, @replaces_all) = (true, false, false)
  set_text(pasted_text)
}

// To correct a cell doesn't lose the columns that have been set. Another list gets new guesses.
fn set_text(typed: Str) {
  before = copy @sheet
  @text = typed
  @is_set_by_hand = @is_set_by_hand and @sheet.is_correction_of(before)
  if @is_set_by_hand {
    @contents = guesses.carry_over(@sheet, before, @contents)
  } else {
    set_has_headings(@sheet.seems_to_have_headings())
  }
}

fn set_has_headings(is_so: Bool) {
  @has_headings = is_so
  @contents = guesses.guess_contents(@sheet)
}

// A field comes from one column, so any other that had it is now skipped.
fn assign(column: Int, content: Content) {
  for edit other in @contents {
    if other.overlaps(content) { other = :skip }
  }

  @contents[column] = content
  @is_set_by_hand = true
}

action accept() {
  skip if running

  first = copy @coming.first() else return
  (new_count, updated_count) = (@added, @coming.size - @added)
  desk.take_in(@lines, @replaces_all)
  @is_open = false
  toasts.show(
    "{new_count.with_noun("title", "titles")} added, {updated_count.with_commas()} updated."
  )
  first_id = if first.is_new {
    desk.titles[desk.titles.size - new_count].id
  } else {
    first.title.id
  }

  await title_cursor.show_title(first_id)
}

pub view PasteDialog() {
  if @is_open {
    // A click outside doesn't close it, since that would lose the columns as they've been set.
    <dialog.AlertDialog class="wide-dialog" aria-label="Paste titles" on.close={@is_open = false}>
      <h2>"Paste titles"</h2>
      <label>
        "Rows from a spreadsheet, or CSV"
        <textarea
          class="pasted"
          autofocus
          wrap="off"
          spellcheck="false"
          placeholder={example}
          value={@text}
          on.input={set_text(value)}
        ></textarea>
      </label>
      if @sheet.rows.is_empty() {
        <p class="muted">
          "Headings are optional, and units such as “6 x 9 in” and “0.1 mm” are understood. "
          "A title that's already in the grid is updated, and keeps whatever the list leaves blank."
        </p>
      } else {
        <Columns/>
        <Doubts/>
        <Preview coming={@coming}/>
      }
      <Footer/>
    </dialog.AlertDialog>
  }
}

view Columns() {
  <div class="pasted-columns">
    for column, content in @contents key column {
      <label>
        <small>"“{@sheet.rows[0][column]}”"</small>
        <select
          aria-label="Column {column + 1}"
          value={content.label()}
          on.change={assign(column, Content.labeled(value))}
        >
          for choice in Content.choices() key choice.label() {
            <option value={choice.label()}>{choice.label()}</option>
          }
        </select>
      </label>
    }
  </div>
}

// Only an overlong row's first cell is sure to be in its column. If that isn't its name, the row is
// known by all its cells.
fn name_of(row: [Text], columns: [Content]) -> Text {
  if columns.first() == :field(:title) and not row[0].is_empty() { return row[0] }
  row.filter(cell => not cell.is_empty()).join(", ")
}

view Doubts() {
  passed_over = pasted.passed_over(@sheet, @contents).map(heading => "“{heading}”")
  overlong = @sheet.overlong_rows()

  if overlong.first() is some(row) {
    fate = if @sheet.is_csv { ", and will be left out" } else { "" }

    <p class="notice problem" role="status">
      "{overlong.size.with_noun("row has", "rows have")} more cells than the headings{fate}, starting with “{name_of(row, @contents)}”. "
      "In CSV, a name or a number that has a comma needs quotes."
    </p>
  }
  if not passed_over.is_empty() {
    <p class="notice change" role="status">
      "{wording.listed(passed_over)} will be left out. To use a column, choose what it holds."
    </p>
  }
}

view Footer() {
  updated = @coming.size - @added

  <footer>
    <label>
      <input
        type="checkbox"
        checked={@has_headings}
        on.change={
          set_has_headings(checked)
          @is_set_by_hand = true
        }
      />
      "The first row has headings"
    </label>
    <label>
      <input type="checkbox" checked={edit @replaces_all}/>"Remove the titles that are there now"
    </label>
    <button class="end" on.click={@is_open = false}>"Cancel"</button>
    <button class="primary" disabled={@coming.is_empty()} on.click={accept()}>
      if updated == 0 {
        "Add {@added.with_noun("title", "titles")}"
      } else if @added == 0 {
        "Update {updated.with_noun("title", "titles")}"
      } else {
        "Add {@added.with_commas()} and update {updated.with_commas()}"
      }
    </button>
  </footer>
}
