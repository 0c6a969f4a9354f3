// The current title's packing, from one carton up to the whole print run.
import icons { Icon }
import ./alternatives
import ./drawings { CartonDrawing, FloorDrawing, LayerDrawing, PalletDrawing, SharedDrawing }
import ./loading { Load }
import ./notices { Notices }
import ./outcome { Outcome }
import ./panel_changes
import ./part_pallet { Share }
import ./per_carton_box { PerCartonBox }
import ./print_run { Split }
import ./shared_piles
import ./title { Title }
import ./warehouse { Pallet }
import ./wording { kilograms }

pub view Detail(shown: Outcome) {
  <section class="detail" tabindex="-1" aria-label="Packing of {shown.title.label()}">
    <header>
      <h2>{shown.title.label()}</h2>
      for fact in wording.describe_book(shown) { <p class="fact">{fact}</p> }
      if shown.title.choice is not none {
        <p class="chosen">
          <Icon name={icons.pin}/>
          "Chosen by hand."
          <button class="link" on.click={panel_changes.drop_choice(shown.title.id)}>
            "Use the best packing"
          </button>
        </p>
      }
      <label class="alone">
        <input
          type="checkbox"
          key={shown.title.id}
          checked={shown.title.is_kept_alone}
          on.change={panel_changes.keep_alone(shown.title.id, checked)}
        />
        "Keep alone"
      </label>
    </header>
    <Notices shown={shown}/>
    if shown.load is some(load) {
      <div class="steps">
        <CartonStep title={shown.title} load={load}/>
        <LayerStep title={shown.title} load={load}/>
        <PalletStep load={load}/>
        if shown.split is some(split) {
          <RunStep shown={shown} load={load} split={split}/>
        }
        if shown.share is some(share) { <SharedStep share={share}/> }
      </div>
    }
  </section>
}

view Step(count: Int, one: Str, many: Str, children: view(), ...section) {
  <section ...>
    <h3><strong>{count.with_commas()}</strong> " {if count == 1 { one } else { many }}"</h3>
    children()
  </section>
}

view CartonStep(title: Title, load: Load) {
  full = load.full

  <Step class="carton-step" count={full.books} one="book per carton" many="books per carton">
    <p class="caption">{wording.describe_carton(full)}</p>
    // Each title gets its own color of cover.
    <CartonDrawing full={full} hue={(title.id % 360 * 137 + 100) % 360}/>
    <PerCartonBox key={title.id} title={title} carton_in_use={full.carton.id}/>
    <alternatives.Cartons title={title} load={load}/>
  </Step>
}

view LayerStep(title: Title, load: Load) {
  <Step class="layer-step" count={load.layer.count} one="carton per layer" many="cartons per layer">
    <p class="caption">{wording.describe_layer(load)}</p>
    <LayerDrawing
      layer={load.layer}
      is_numbered={true}
      class="drawing"
      role="img"
      aria-label="One layer from above"
    />
    <alternatives.Patterns title={title} load={load}/>
  </Step>
}

view PalletStep(load: Load) {
  <Step
    class="pallet-step"
    count={load.cartons()}
    one="carton per pallet"
    many="cartons per pallet"
  >
    <p class="caption">{wording.describe_pallet(load)}</p>
    <PalletDrawing load={load}/>
    <PalletGauges pallet={load.pallet} height={load.height()} grams={load.grams()}/>
    <Gauge
      label="Carton weight"
      used={load.full.grams()}
      limit={load.full.carton.max_kg.units * 100}
    >
      "{kilograms(load.full.grams())} of {load.full.carton.max_kg} kg"
    </Gauge>
  </Step>
}

view PalletGauges(pallet: Pallet, height: Int, grams: Int) {
  <Gauge label="Pallet height" used={height} limit={pallet.max_height}>
    "{height.with_commas()} of {pallet.max_height.with_commas()} mm"
  </Gauge>
  <Gauge label="Pallet weight" used={grams} limit={pallet.max_kg * 1000}>
    "{kilograms(grams)} of {pallet.max_kg.with_commas()} kg"
  </Gauge>
}

view Gauge(label: Str, used: Int, limit: Int, children: view()) {
  <div class="gauge">
    <span>{label}</span>
    <span>children()</span>
    <div class="bar"><div style.width="{used * 100 / limit}%"></div></div>
  </div>
}

view RunStep(shown: Outcome, load: Load, split: Split) {
  <Step class="run-step" count={shown.floor_spaces() else 0} one="floor space" many="floor spaces">
    <p class="caption">{wording.describe_floor(split, shown.share)}</p>
    // On a laptop, the loading is out of sight below.
    if shown.share is some(share) {
      <button class="link" on.click={Window.focus("shared-step")}>
        "How to load {share.name()}"
      </button>
    }
    <FloorDrawing load={load} split={split} share={shown.share}/>
    <dl class="sum">
      <Term
        what={split.full_pallets.with_noun("full pallet", "full pallets")}
        each={load.books()}
        books={split.full_pallets * load.books()}
      />
      <Term
        what={split.spare_cartons.with_noun("spare carton", "spare cartons")}
        each={load.full.books}
        books={split.spare_cartons * load.full.books}
      />
      <Term what="Loose books" books={split.loose_books}/>
      <Term what="Print run" books={shown.title.run else 0}/>
    </dl>
  </Step>
}

view Term(what: Str, books: Int, each: Int? = none) {
  <div>
    <dt>
      {what}
      if each is some(count) { <span class="muted">" × {count.with_commas()}"</span> }
    </dt>
    <dd>{books.with_commas()}</dd>
  </div>
}

view SharedStep(share: Share) {
  shared = share.pallet
  titles = shared.loading_order()

  <Step
    id="shared-step"
    class="shared-step"
    tabindex="-1"
    count={shared.cartons}
    one="carton on shared pallet {share.name()}"
    many="cartons on shared pallet {share.name()}"
  >
    <div class="loading">
      <SharedDrawing shared={shared}/>
      <div>
        <h4>"Loading order"</h4>
        <ol>
          for i, each in titles key each.at {
            <li class="tint-{i + 1}" aria-current={each.at == share.at}>
              <b>{each.name}</b> " "
              <span class="muted">{wording.describe_remainder(each.split)}</span>
            </li>
          }
        </ol>
      </div>
      <div>
        <h4>"Cartons, from the bottom"</h4>
        <dl>
          for tier in shared_piles.tiers(shared) key tier.first {
            <div>
              <dt>{wording.name_layers(tier)}</dt><dd>{wording.describe_tier(tier, titles)}</dd>
            </div>
          }
        </dl>
      </div>
      <div>
        <h4>"Against the limits"</h4>
        <PalletGauges pallet={shared.load().pallet} height={shared.height()} grams={shared.grams}/>
      </div>
    </div>
  </Step>
}
