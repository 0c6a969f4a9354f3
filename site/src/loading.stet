// Loads a pallet with full cartons. Every layer is whole, so that the top of the load is flat.
import ./filling { FullCarton, Misfit }
import ./layer { Layer }
import ./patterns { Pattern }
import ./warehouse { Pallet }

pub type Load {
  pub readonly pallet: Pallet,
  pub readonly full: FullCarton,
  pub readonly pattern: Pattern,
  pub readonly layer: Layer,
  pub readonly layers: Int,
}
  claim @layer.floor.length == @pallet.length and @layer.floor.width == @pallet.width
  claim @layer.item == @full.carton.outside()
  claim @layers >= 1
  claim is_within_limits(@pallet, @full, @layer.count, @layers)

// These specs call none of the code that they judge, so that one slip can't change both.
pub spec fn is_within_limits(
  pallet: Pallet,
  full: FullCarton,
  per_layer: Int,
  layers: Int,
) -> Bool {
  height_of(pallet, full, layers) <= pallet.max_height
    and grams_of(pallet, full, per_layer, layers) <= pallet.max_kg * 1000
}

// The pallet itself counts, and so do two boards under each layer of books and two over it.
spec fn height_of(pallet: Pallet, full: FullCarton, layers: Int) -> Int {
  pallet.deck + layers * (full.carton.height + 4 * full.carton.wall)
}

// The pallet itself counts, and so does each carton as well as its books.
spec fn grams_of(pallet: Pallet, full: FullCarton, per_layer: Int, layers: Int) -> Int {
  carton_grams = full.carton.empty_grams + full.books * full.book.grams
  pallet.empty_kg * 1000 + layers * (per_layer * carton_grams)
}

pub fn load(pallet: Pallet, full: FullCarton, pattern: Pattern) -> Load fails Misfit {
  claim if succeeds {
    result.pallet == pallet and result.full == full and result.pattern == pattern
  }

  // It's only refused if the pattern has no layer, or if even one layer would break a limit.
  spec arranged = pattern.arrange(pallet.top(), full.carton.outside())
  claim succeeds == (arranged is some(one) and is_within_limits(pallet, full, one.count, 1))
  claim if succeeds { arranged == result.layer }

  // Another layer would break a limit.
  claim if succeeds {
    not is_within_limits(pallet, full, result.layer.count, result.layers + 1)
  }

  layer = pattern.arrange(pallet.top(), full.carton.outside()) else fail Misfit.overhangs
  by_height = (pallet.max_height - pallet.deck) / full.carton.outside_height()
  if by_height < 1 { fail Misfit.layer_too_tall }
  by_weight = (pallet.max_kg - pallet.empty_kg) * 1000 / (layer.count * full.grams())
  if by_weight < 1 { fail Misfit.layer_too_heavy }
  Load { pallet, full, pattern, layer, layers: min(by_height, by_weight) }
}

// Where a load keeps the limits, so does one layer of the same cartons with fewer books in them.
pub proof fn takes_lighter_layer(heavy: Load, lighter: FullCarton) {
  require lighter.carton == heavy.full.carton and lighter.book == heavy.full.book
  require lighter.books <= heavy.full.books
  claim is_within_limits(heavy.pallet, lighter, heavy.layer.count, 1)
}

// Other claims count with these two, so they have their own.
pub fn Load.cartons(self) -> Int {
  claim result == @layers * @layer.places().size

  @layers * @layer.count
}

pub fn Load.books(self) -> Int {
  claim result == @layers * @layer.places().size * @full.stack_sizes().sum()

  @cartons() * @full.books
}

pub fn Load.height(self) -> Int {
  claim result == height_of(@pallet, @full, @layers)
  claim @pallet.deck < result <= @pallet.max_height

  @pallet.deck + @layers * @full.carton.outside_height()
}

pub fn Load.grams(self) -> Int {
  claim result == grams_of(@pallet, @full, @layer.count, @layers)
  claim @pallet.empty_kg * 1000 < result <= @pallet.max_kg * 1000

  @pallet.empty_kg * 1000 + @layers * (@layer.count * @full.grams())
}

// Whether there's headroom for a layer that the pallet may not carry.
pub fn Load.is_limited_by_weight(self) -> Bool {
  @height() + @full.carton.outside_height() <= @pallet.max_height
}
