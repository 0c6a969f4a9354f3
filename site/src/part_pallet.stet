// What may go on a part pallet, which has what's left of one title or of several, and in what
// order. unshared_piles.stet and shared_piles.stet say where its cartons stand.
import ./loading { Load }
import ./print_run { Split }

// What's left of a title after its full pallets. `at` is the title's position in the plan, so the
// lower one was added first.
pub data Remainder { at: Size, name: Text, is_kept_alone: Bool, load: Load, split: Split }
  where 0 <= split.spare_cartons < load.cartons()
    and 0 <= split.loose_books < load.full.books
    and (split.spare_cartons > 0 or split.loose_books > 0)

// The carton of loose books takes a full place.
pub spec fn cartons_in(each: Remainder) -> Int {
  each.split.spare_cartons + if each.split.loose_books > 0 { 1 } else { 0 }
}

// But it weighs only itself and those books.
spec fn grams_in(each: Remainder) -> Int {
  books = each.split.spare_cartons * each.load.full.books + each.split.loose_books
  cartons_in(each) * each.load.full.carton.empty_grams + books * each.load.full.book.grams
}

fn Remainder.grams(self) -> Int {
  claim result == grams_in(self)
  claim cartons_in(self) <= result <= @load.layers * (@load.layer.count * @load.full.grams())

  full = @load.full
  spare = @split.spare_cartons * full.grams()
  if @split.loose_books == 0 { return spare }
  spare + full.carton.empty_grams + @split.loose_books * full.book.grams
}

pub fn Remainder.may_share(self) -> Bool { not @is_kept_alone and @load.pallet.max_titles > 1 }

// The remainders are in the order that they were taken, so the first one started the pallet.
// `grams` includes the pallet itself.
pub type PartPallet {
  pub readonly remainders: List<Remainder>,
  pub readonly cartons: Int,
  pub readonly grams: Int,
}
  claim may_go_together(@remainders)
  claim @cartons == @remainders.sum(cartons_in) and 1 <= @cartons <= @grams
  claim @grams == grams_of(@remainders[0].load, @remainders)

// These specs call none of the code that they judge, so that one slip can't change both.
pub spec fn may_go_together(remainders: [Remainder]) -> Bool {
  first = remainders.first()?.load else return false
  remainders.size <= first.pallet.max_titles
    and height_of(first, remainders) <= first.pallet.max_height
    and grams_of(first, remainders) <= first.pallet.max_kg * 1000
    and every each in remainders {
      each.load.pallet == first.pallet
        and each.load.full.carton == first.full.carton
        and each.load.pattern == first.pattern
        and (remainders.size == 1 or not each.is_kept_alone)
    }
}

// A part layer is as high as a whole one.
spec fn height_of(load: Load, remainders: [Remainder]) -> Int {
  layers = (remainders.sum(cartons_in) + load.layer.count - 1) / load.layer.count
  load.pallet.deck + layers * (load.full.carton.height + 4 * load.full.carton.wall)
}

spec fn grams_of(load: Load, remainders: [Remainder]) -> Int {
  load.pallet.empty_kg * 1000 + remainders.sum(grams_in)
}

// A remainder always fits by itself, since it's less than one of its title's full pallets.
pub fn PartPallet.new(take first: Remainder) -> PartPallet {
  claim result.remainders == [first]

  (cartons, grams) = (first.split.part_cartons(), first.load.pallet.empty_kg * 1000 + first.grams())
  PartPallet { remainders: [first], cartons, grams }
}

// The starter's load, which has the pallet, the carton and the layer for all the titles.
pub fn PartPallet.load(self) -> read Load { @remainders[0].load }

pub fn PartPallet.is_shared(self) -> Bool { @remainders.size > 1 }

pub fn PartPallet.can_take(self, next: Remainder) -> Bool {
  claim result == may_go_together(@remainders + [next])

  load = @load()
  @remainders.size < load.pallet.max_titles
    and next.load.pattern == load.pattern
    and next.load.full.carton == load.full.carton
    and not (next.is_kept_alone or @remainders[0].is_kept_alone)
    and height_with(load, @cartons + next.split.part_cartons()) <= load.pallet.max_height
    and @grams + next.grams() <= load.pallet.max_kg * 1000
    and next.load.pallet == load.pallet
}

pub fn PartPallet.add(edit self, take next: Remainder) {
  proved require @can_take(next)
  claim @remainders == old @remainders + [next]

  @cartons += next.split.part_cartons()
  @grams += next.grams()
  @remainders.push(next)
}

fn height_with(load: Load, cartons: Int) -> Int {
  load.pallet.deck + cartons.ceil_div(load.layer.count) * load.full.carton.outside_height()
}

pub fn PartPallet.height(self) -> Int {
  claim result == height_of(@load(), @remainders) and result <= @load().pallet.max_height

  height_with(@load(), @cartons)
}

// From the heaviest full carton to the lightest. A tie goes to the title that was added first.
pub fn PartPallet.loading_order(self) -> List<Remainder> {
  claim is_permutation(result, @remainders)
  claim every i in 1..result.size {
    (earlier, later) = (result[i - 1].load.full.grams(), result[i].load.full.grams())
    earlier > later or (earlier == later and result[i - 1].at <= result[i].at)
  }

  @remainders.sorted_by(it => (-it.load.full.grams(), it.at))
}

// The place that the title at position `at` has on a shared pallet.
pub data Share { number: Int, pallet: PartPallet, at: Size }

pub fn Share.name(self) -> Text { "S{@number}" }

// The pallet's floor space is counted on the row of the title that started it.
pub fn Share.is_counted_here(self) -> Bool { @pallet.remainders[0].at == @at }

// The title's place in the loading order, from 1.
pub fn Share.order(self) -> Int {
  1 + (@pallet.loading_order().find_where(it => it.at == @at) else panic("it's on its own pallet"))
}
