// The rows and columns of the title grid.
import fields
import extra/data_table { Column, FilterOption, Width, column }
import ./book { Binding, CoverSide, Gsm, MeasuredThickness, MeasuredWeight, Microns, Pages }
import ./entry { Field }
import ./outcome { Outcome }
import ./paste_routing
import ./print_run { PrintRun }
import ./status { Status, status_of }
import ./typed { Typed }

const measure_again = FilterOption { value: "marked", label: "Measure again" }

// The fields that can be edited are named as Field's cases are. Estimates are kept apart from them,
// so that to copy a cell never turns an estimate into a measurement. `saved_title` stays as it is
// in an edit, so that only a new name is checked. `filtered_as` names the filter's boxes that find
// the row.
pub data Row {
  id: Int,
  title: Text,
  width: Typed<CoverSide>,
  height: Typed<CoverSide>,
  pages: Typed<Pages>,
  paper: Typed<Microns>,
  run: Typed<PrintRun>,
  binding: Binding?,
  gsm: Typed<Gsm>,
  thickness: Typed<MeasuredThickness>,
  weight: Typed<MeasuredWeight>,
  estimated_gsm: Text,
  estimated_thickness: Text,
  estimated_weight: Text,
  carton: Text,
  is_chosen: Bool,
  per_carton: Int?,
  per_pallet: Int?,
  full_pallets: Int?,
  spare_cartons: Int?,
  loose_books: Int?,
  floor_spaces: Int?,
  shared_pallet: Text,
  status: Status,
  mark: Text,
  filtered_as: List<Text>,
  also_found_by: Text = "",
  saved_title: Text,
}
  where title == saved_title or not paste_routing.is_whole_row(title),
    "That's a whole row, and not one name. Use “Paste titles” for it."

pub Row is fields.Fields

// The same row, which any filter or search that found `was` still finds.
pub fn Row.found_like(self, was: Row) -> Row {
  claim Row { ..result, filtered_as: @filtered_as, also_found_by: @also_found_by } == self
  claim every name in @filtered_as { result.filtered_as.has(name) }

  Row {
    ..self,
    filtered_as: @filtered_as + was.filtered_as,
    also_found_by: "{was.title} {was.carton} {was.status.label} {was.mark} {was.also_found_by}",
  }
}

// The words of a search that may name a shared pallet.
pub fn pallets_in(words: [Text]) -> List<Text> {
  words.map(it => it.upper_ascii()).filter(it => it.strip_prefix("S")?.parse_digits(10) is not none)
}

// The table searches for parts of words, so S1 would also find S10. A row therefore only offers its
// pallet's name to a search that has just that name.
pub fn Row.searched_for(self, pallets: [Text]) -> Row {
  claim Row { ..result, also_found_by: @also_found_by } == self

  if pallets.has(@shared_pallet) { Row { ..self, also_found_by: @shared_pallet } } else { self }
}

pub fn row_for(shown: Outcome) -> Row {
  claim result.id == shown.title.id and result.status == status_of(shown)
  claim result.mark.is_empty() != shown.title.is_marked()

  // The row has the figures that were proved to add up, each in its own column.
  claim result.per_carton == shown.load?.full.books and result.per_pallet == shown.load?.cartons()
  claim result.full_pallets == shown.split?.full_pallets
    and result.spare_cartons == shown.split?.spare_cartons
    and result.loose_books == shown.split?.loose_books
    and result.floor_spaces == shown.floor_spaces()
  claim result.shared_pallet == (shown.share?.name() else "")

  // The filter finds a title under its status, and under just those totals that count it.
  claim result.filtered_as.has(status_of(shown).name)
  claim result.filtered_as.has(Status.repacked.name) == shown.is_repacked()
  claim result.filtered_as.has(measure_again.value) == shown.title.is_marked()

  (entered, estimate) = (shown.title, shown.title.estimate())
  (status, is_marked) = (status_of(shown), entered.is_marked())
  Row {
    id: entered.id,
    title: entered.name,
    width: Typed(Field.width.text_in(entered)),
    height: Typed(Field.height.text_in(entered)),
    pages: Typed(Field.pages.text_in(entered)),
    paper: Typed(Field.paper.text_in(entered)),
    run: Typed(Field.run.text_in(entered)),
    binding: entered.binding,
    gsm: Typed(Field.gsm.text_in(entered)),
    thickness: Typed(Field.thickness.text_in(entered)),
    weight: Typed(Field.weight.text_in(entered)),
    estimated_gsm: entered.microns.map(microns => book.usual_gsm(microns).with_commas()) else "",
    estimated_thickness: estimate?.thickness.text() else "",
    estimated_weight: estimate?.grams.with_commas() else "",
    carton: shown.load?.full.carton.name else "",
    is_chosen: entered.choice is not none,
    per_carton: shown.load?.full.books,
    per_pallet: shown.load?.cartons(),
    full_pallets: shown.split?.full_pallets,
    spare_cartons: shown.split?.spare_cartons,
    loose_books: shown.split?.loose_books,
    floor_spaces: shown.floor_spaces(),
    shared_pallet: shown.share?.name() else "",
    status,
    mark: if is_marked { measure_again.label } else { "" },
    filtered_as: boxes_for(status, shown.is_repacked(), is_marked),
    saved_title: entered.name,
  }
}

fn boxes_for(status: Status, is_repacked: Bool, is_marked: Bool) -> List<Text> {
  var names: List<Text> = [status.name]
  if is_repacked and status != :repacked { names.push(Status.repacked.name) }
  if is_marked { names.push(measure_again.value) }
  names
}

// The Title column gives up this room, so that the rest still fit on a laptop.
const pallet_width = 54

pub fn columns(
  is_small: Bool = false,
  is_wide: Bool = false,
  allows_sharing: Bool = false,
) -> List<Column> {
  bindings = Binding.all.map(it => FilterOption { value: it.name, label: it.label })
  statuses = Status.all.map(it => FilterOption { value: it.name, label: it.label })
  name_width = (if is_wide { 272 } else { 184 }) - if allows_sharing { pallet_width } else { 0 }
  [
    column("title", "Title", width: if is_small { 130 } else { name_width }),
    number(:width, 58),
    number(:height, 62),
    number(:pages, 62),
    number(:paper, 58),
    number(:run, 78),
    column("binding", "Binding", options: bindings, width: 92, searchable: false),
    estimated(:gsm, 58),
    estimated(:thickness, 78),
    estimated(:weight, 64),
    column("carton", "Carton", width: 76, cell_class: "result"),
    answer("per_carton", "Books per carton", 70),
    answer("per_pallet", "Cartons per pallet", 68),
    Column { ..answer("full_pallets", "Full pallets", 72), hidden: not is_wide },
    Column { ..answer("spare_cartons", "Spare cartons", 72), hidden: not is_wide },
    Column { ..answer("loose_books", "Loose books", 72), hidden: not is_wide },
    answer("floor_spaces", "Floor spaces", 66),
    Column { ..answer("shared_pallet", "Shared pallet", pallet_width), hidden: not allows_sharing },
    Column {
      ..column("status", "Status", options: statuses, width: 190, cell_class: "result"),
      also_shows: ["mark", "also_found_by"],
    },
    column(
      "filtered_as",
      "Status",
      options: statuses + [measure_again],
      hidden: true,
      searchable: false,
    ),
  ]
}

fn number(field: Field, width: Width) -> Column {
  column(field.name, field.label, width: width, numeric: true, searchable: false)
}

// A sort would go by the measurements, and leave out the estimates that the column also shows.
fn estimated(field: Field, width: Width) -> Column {
  Column { ..number(field, width), sortable: false }
}

fn answer(field: Str, label: Str, width: Width) -> Column {
  column(field, label, width: width, cell_class: "result", searchable: false)
}
