// The pictures of a packing. Each is to scale, and takes its positions from Layer.places.
import ./filling { FullCarton }
import ./layer { Area, Layer, Place }
import ./loading { Load }
import ./unshared_piles
import ./part_pallet { PartPallet, Share }
import ./print_run { Split }
import ./shared_piles
import ./solids { Solid, level, middle, pile, wall }

fn whole(floor: Area) -> Place {
  Place { left: 0, top: 0, right: floor.length, bottom: floor.width }
}

view Faces(solid: Solid, children: view(), ...g) {
  <g ...>
    <path class="front" d={solid.front}/>
    <path class="side" d={solid.side}/>
    <path class="top" d={solid.top}/>
    <path class="seams" d={solid.seams}/>
    children()
  </g>
}

// An open carton, with its two near walls cut away.
pub view CartonDrawing(full: FullCarton, hue: Int) {
  floor = whole(full.stacks.floor)
  height = F64(full.carton.height)
  thickness = F64(full.book.thickness.units) / 10.0
  sizes = full.stack_sizes()

  <svg
    class="drawing"
    viewBox={solids.frame(floor, height)}
    role="img"
    aria-label="The books in their carton"
    style.--hue="{hue}"
  >
    <g class="kraft">
      <path class="side" d={level(floor, 0.0)}/>
      <path class="front" d={wall((0, 0), (floor.right, 0), 0.0, height)}/>
      <path class="top" d={wall((0, 0), (0, floor.bottom), 0.0, height)}/>
    </g>
    for i, place in full.stacks.places() key i {
      if sizes[i] > 0 {
        is_turned = place.right - place.left != full.book.width
        <Faces
          solid={pile(place, 0.0, thickness, sizes[i])}
          class="books"
          class.is-turned={is_turned}
        >
          <path class="jacket" d={level(middle(place, 70, 60), thickness * F64(sizes[i]))}/>
        </Faces>
      }
    }
    <path class="cut-away" d={wall((0, floor.bottom), (floor.right, floor.bottom), 0.0, height)}/>
    <path class="cut-away" d={wall((floor.right, 0), (floor.right, floor.bottom), 0.0, height)}/>
  </svg>
}

// Past this many cartons, their numbers would be too small to read.
const most_numbered = 40

// A layer from above. Its coordinates are the pallet's own millimeters.
pub view LayerDrawing(layer: Layer, is_numbered: Bool = false, ...svg) {
  (floor, item) = (layer.floor, layer.item)
  <svg viewBox="-10 -10 {floor.length + 20} {floor.width + 20}" ...>
    <rect class="deck" width={floor.length} height={floor.width}/>
    for i, place in layer.places() key i {
      (length, width) = (place.right - place.left, place.bottom - place.top)
      <rect
        class="carton"
        class.is-turned={length != item.length}
        x={place.left}
        y={place.top}
        width={length}
        height={width}
      />
      if is_numbered and layer.count <= most_numbered {
        <text
          x={place.left + length / 2}
          y={place.top + width / 2}
          font-size={min(min(length, width) / 2, floor.width / 13)}
        >
          "{i + 1}"
        </text>
      }
    }
  </svg>
}

// A full pallet, under a dashed outline at the height limit.
pub view PalletDrawing(load: Load) {
  floor = whole(load.layer.floor)
  (deck, each) = (F64(load.pallet.deck), F64(load.full.carton.outside_height()))
  limit = F64(load.pallet.max_height)

  <svg class="drawing" viewBox={solids.frame(floor, limit)} role="img" aria-label="A full pallet">
    <Deck floor={floor} height={deck}/>
    for i, place in load.layer.places() key i {
      <Faces solid={pile(place, deck, each, load.layers)} class="kraft column">
        <path class="tape" d={level(middle(place, 100, 16), F64(load.height()))}/>
      </Faces>
    }
    <path class="limit" d={level(floor, limit)}/>
  </svg>
}

// Boards on three runners.
view Deck(floor: Place, height: F64) {
  runner = floor.right / 10

  for left in [0, (floor.right - runner) / 2, floor.right - runner] {
    <Faces
      solid={pile(Place { ..floor, left, right: left + runner }, 0.0, height * 0.75, 1)}
      class="timber"
    />
  }
  <Faces solid={pile(floor, height * 0.75, height * 0.25, 1)} class="timber"/>
}

const most_spaces = 64

// The aisle round each pallet is only there to make the picture clear.
const aisle = 200

// The print run on the warehouse floor, with the part pallet or the shared one nearest.
pub view FloorDrawing(load: Load, split: Split, share: Share?) {
  count = min(split.floor_spaces, most_spaces)
  spaces = solids.in_rows(load.layer.floor, count, 2 * aisle)
  all = Place {
    left: 0,
    top: 0,
    right: spaces.map(it => it.right).max() else 1,
    bottom: spaces.last()?.bottom else 1,
  }

  (deck, each) = (F64(load.pallet.deck), F64(load.full.carton.outside_height()))

  // A shared pallet can be higher than a full one that the weight limit cuts short.
  height = max(load.height(), share?.pallet.height() else 0)

  <svg
    class="drawing"
    viewBox={solids.frame(solids.grown(all, aisle), F64(height))}
    role="img"
    aria-label="The pallets on the floor"
  >
    for i, space in spaces key i {
      <path class="bay" d={level(solids.grown(space, aisle * 3 / 4), 0.0)}/>
      <Faces solid={pile(space, 0.0, deck, 1)} class="timber"/>
      if i == count - 1 and share is some(own) {
        <SharedLoad shared={own.pallet} space={space}/>
      } else if i == count - 1 and split.part_cartons() > 0 {
        <PartLoad load={load} cartons={split.part_cartons()} space={space}/>
      } else {
        <Faces solid={pile(space, deck, each, load.layers)} class="kraft full-load"/>
      }
    }
  </svg>
  if count < split.floor_spaces {
    <p class="more">
      "and {(split.floor_spaces - count).with_noun("more full pallet", "more full pallets")}"
    </p>
  }
}

view PartLoad(load: Load, cartons: Int, space: Place) {
  (deck, each) = (F64(load.pallet.deck), F64(load.full.carton.outside_height()))

  for i, spare in unshared_piles.piles(load, cartons, space) key i {
    <Faces solid={pile(spare.place, deck, each, spare.cartons)} class="part-load"/>
  }
}

// A shared pallet, under a dashed outline at the height limit.
pub view SharedDrawing(shared: PartPallet) {
  pallet = shared.load().pallet
  (floor, limit) = (whole(pallet.top()), F64(pallet.max_height))

  <svg
    class="drawing"
    viewBox={solids.frame(floor, limit)}
    role="img"
    aria-label="The shared pallet"
  >
    <Deck floor={floor} height={F64(pallet.deck)}/>
    <SharedLoad shared={shared} space={floor}/>
    <path class="limit" d={level(floor, limit)}/>
  </svg>
}

// Each title has its own color, and a carton of loose books has a label on top.
view SharedLoad(shared: PartPallet, space: Place) {
  load = shared.load()
  (deck, each) = (F64(load.pallet.deck), F64(load.full.carton.outside_height()))
  (batches, levels) = (shared_piles.batches(shared), shared_piles.levels(shared))

  for at, place in shared_piles.places(shared, space) key at {
    for i, batch in batches key i {
      (below, top) = (levels[i][at], levels[i + 1][at])
      if top > below {
        <Faces
          solid={pile(place, deck + each * F64(below), each, top - below)}
          class="shared-load tint-{batch.order}"
        >
          if batch.is_loose {
            <path class="loose" d={level(middle(place, 55, 50), deck + each * F64(top))}/>
          }
        </Faces>
      }
    }
  }
}
