// The fields for the pallet's size and limits.
import browser
import widgets/toasts
import ./amounts
import ./desk
import ./keys
import ./ranges { range_of }
import ./warehouse { Deck, HeightLimit, Pallet, PalletKg, PalletSide, TitleLimit, WeightLimit }

table Standard | label: Str | length: PalletSide | width: PalletSide {
  euro         | "Euro"     | 1200               | 800
  industrial   | "UK"       | 1200               | 1000
  american     | "US"       | 1219               | 1016
}

table Setting | label: Str           | range: Str {
  length      | "Length (mm)"        | range_of<PalletSide>
  width       | "Width (mm)"         | range_of<PalletSide>
  deck        | "Empty height (mm)"  | range_of<Deck>
  empty_kg    | "Empty weight (kg)"  | range_of<PalletKg>
  max_height  | "Height limit (mm)"  | range_of<HeightLimit>
  max_kg      | "Weight limit (kg)"  | range_of<WeightLimit>
  max_titles  | "Titles on a pallet" | range_of<TitleLimit>
}

fn Setting.number_in(self, pallet: Pallet) -> Int {
  match self {
    :length => pallet.length
    :width => pallet.width
    :deck => pallet.deck
    :empty_kg => pallet.empty_kg
    :max_height => pallet.max_height
    :max_kg => pallet.max_kg
    :max_titles => pallet.max_titles
  }
}

// The pallet with this setting changed, or none if the text isn't a number in its range.
fn Setting.changed(self, pallet: Pallet, text: Str) -> Pallet? {
  number = try amounts.read_count(text)
  match self {
    :length => Pallet { ..pallet, length: try PalletSide.of(number) }
    :width => Pallet { ..pallet, width: try PalletSide.of(number) }
    :deck => Pallet { ..pallet, deck: try Deck.of(number) }
    :empty_kg => Pallet { ..pallet, empty_kg: try PalletKg.of(number) }
    :max_height => Pallet { ..pallet, max_height: try HeightLimit.of(number) }
    :max_kg => Pallet { ..pallet, max_kg: try WeightLimit.of(number) }
    :max_titles => Pallet { ..pallet, max_titles: try TitleLimit.of(number) }
  }
}

live pallet = desk.stock.pallet

fn enter(setting: Setting, text: Str) {
  if setting.changed(@pallet, text) is not none {
    return desk.revise_pallet(
      it => setting.changed(it, text) else panic("no range depends on the pallet")
    )
  }

  kept = setting.number_in(@pallet).with_commas()
  toasts.show(
    "{setting.label} must be a whole number from {setting.range}, so it stays at {kept}.",
    kind: :error,
  )
}

// The browser's own history goes back past what's been entered, even from another field, and the
// plan wouldn't hear of that. So here it only drops unfinished typing.
fn stop_at_saved(event: TextEvent, saved: Str) {
  if event.input_type is not "historyUndo" | "historyRedo" { return }
  event.prevent_default()
  if browser.event_of(event.handle)?.target?.as<HTMLInputElement>() is some(field) {
    field.value = saved
  }
}

pub view PalletFields() {
  <section>
    <header>
      <h3>"Pallet"</h3>
      <div class="segmented end" role="group" aria-label="Standard sizes">
        for size in Standard.all {
          <button
            class="small"
            aria-pressed={(size.length, size.width) == (@pallet.length, @pallet.width)}
            on.click={desk.revise_pallet(it => Pallet {
              ..it,
              length: size.length,
              width: size.width,
            })}
          >
            {size.label}
          </button>
        }
      </div>
    </header>
    <p class="muted">
      "The height and weight limits are for the pallet and its load together. Each pallet takes one floor space, and only a part pallet is ever shared."
    </p>
    <div class="pallet-fields">
      for setting in Setting.all {
        saved = "{setting.number_in(@pallet)}"

        <label>
          {setting.label}
          <input
            inputmode="numeric"
            value={saved}
            on.change={enter(setting, value)}
            on.keydown={keys.press_in_field(event, value == saved)}
            on.beforeinput={stop_at_saved(event, saved)}
          />
        </label>
      }
    </div>
  </section>
}
