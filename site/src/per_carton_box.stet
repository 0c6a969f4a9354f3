// The box for a title's books per carton.
import browser
import unicode
import widgets/toasts
import ./amounts
import ./entry { digits }
import ./filling { PerCarton }
import ./keys
import ./panel_changes
import ./ranges { range_of }
import ./title { Title }

// The box that was drawn last. There's only ever one.
var field: HTMLElement? = none

pub fn has_focus() -> Bool { @field is some(box) and box.matches(":focus") }

// Enters what has been typed, as leaving the box does. A field that's removed never reports that.
pub fn finish_typing() {
  if has_focus() and @field is some(box) { box.blur() }
}

fn read_per_carton(text: Str) -> PerCarton? { PerCarton.of(try amounts.read_count(text)) }

pub view PerCartonBox(title: Title, carton_in_use: Int) {
  saved = digits(title.per_carton())

  fn enter(text: Str) {
    per_carton = read_per_carton(text)
    if per_carton is not none or unicode.trim(text).is_empty() {
      return panel_changes.pack_in(title.id, carton_in_use, per_carton)
    }

    kept = title.per_carton().map(it => "at {it.with_commas()}") else "empty"
    toasts.show(
      "“Pack in cartons of” must be a whole number from {range_of<PerCarton>}, so it stays {kept}.",
      kind: :error,
    )
  }

  <label class="per-carton">
    "Pack in cartons of"
    <input
      inputmode="numeric"
      value={saved}
      on.mount={@field = element}
      on.change={enter(value)}
      on.keydown={keys.press_in_field(event, value == saved)}
    />
  </label>
}
