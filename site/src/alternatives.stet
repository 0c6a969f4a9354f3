// Every carton and pattern that was tried for the current title. A click chooses one by hand.
import ./desk
import ./drawings { LayerDrawing }
import ./loading { Load }
import ./panel_changes
import ./patterns { Pattern }
import ./proposal { Trial }
import ./title { Title }

pub view Cartons(title: Title, load: Load) {
  <div class="cartons" role="group" aria-label="Cartons that were tried">
    <div class="headings" aria-hidden="true">
      <span>"Carton"</span>
      <span>"Books"</span>
      <span>"Books per pallet"</span>
    </div>
    for carton in desk.stock.cartons {
      // The carton in use shows the pattern in use, which may not be its best.
      is_used = carton.id == load.full.carton.id

      // With a number, a click gives just what's shown, so that carton keeps its chosen pattern.
      keeps_pattern =
        is_used and title.per_carton() is not none and title.choice?.pattern == load.pattern
      trial = if is_used {
        Trial.works(load)
      } else {
        proposal.try_carton(load.pallet, carton, load.full.book, per_carton: title.per_carton())
      }
      match trial {
        :works(other) => <button
          class="plain"
          aria-label="Use {carton.name}: {other.full.books} books per carton, {other.books()} per pallet"
          aria-pressed={is_used}
          on.click={panel_changes.choose(
            title.id,
            carton.id,
            if keeps_pattern { load.pattern } else { none },
          )}
        >
          <span>{carton.name}</span>
          <span>{other.full.books.with_commas()}</span>
          <span>{other.books().with_commas()}</span>
        </button>
        :refused(misfit) => <div class="refused">
          <span>{carton.name}</span>
          <span>{misfit.reason}</span>
        </div>
      }
    }
  </div>
}

pub view Patterns(title: Title, load: Load) {
  carton = load.full.carton

  <div class="patterns" role="group" aria-label="Patterns that were tried">
    for pattern in Pattern.all {
      match proposal.try_pattern(
        load.pallet,
        carton,
        load.full.book,
        pattern,
        per_carton: title.per_carton(),
      ) {
        :works(other) => <button
          class="plain"
          aria-label="Use {pattern.label}: {other.layer.count} per layer, {other.cartons()} per pallet"
          aria-pressed={pattern == load.pattern}
          on.click={panel_changes.choose(title.id, carton.id, pattern)}
        >
          <LayerDrawing layer={other.layer} class="thumbnail" aria-hidden="true"/>
          <span>{pattern.label}</span>
          <b>"{other.layer.count} × {other.layers}"</b>
        </button>
        :refused(misfit) => <div class="refused">
          <div class="thumbnail"></div>
          <span>{pattern.label}</span>
          <span>
            if misfit is :layer_too_heavy { "Too heavy" } else { "No room" }
          </span>
        </div>
      }
    }
  </div>
}
