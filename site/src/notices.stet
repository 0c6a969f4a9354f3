// Whatever the planner has to know, or do, about the current title.
import icons { Icon }
import ./desk
import ./outcome { Outcome }
import ./proposal
import ./wording

pub view Notices(shown: Outcome) {
  missing = shown.title.missing()

  if not missing.is_empty() {
    <Notice class="problem">
      "To count its floor spaces, enter its {wording.listed(missing)}."
    </Notice>
  }

  if shown.book is some(book) and shown.load is none {
    <Notice class="problem">
      <strong>"No stocked carton works for this book."</strong>
      for carton in desk.stock.cartons {
        if proposal.try_carton(desk.stock.pallet, carton, book) is :refused(misfit) {
          <span>"{carton.name}: {misfit.reason.lower_ascii()}."</span>
        }
      }
    </Notice>
  }

  doubtful = shown.title.doubtful()

  if not doubtful.is_empty() {
    <Notice class="change doubt">
      "Check the measured {wording.listed(doubtful)}. A measurement is always used, but this is far from the estimate."
    </Notice>
  }

  if shown.is_choice_overruled() {
    <Notice class="change">
      "The packing that you chose no longer works, so this takes its place."
    </Notice>
  }

  if shown.is_repacked() {
    <Notice class="change">
      <strong>"Measuring changed the packing."</strong>
      for change in shown.differences() key change.what {
        <span>"{change.what} " <del>{change.before}</del> " → " <b>{change.after}</b></span>
      }
    </Notice>
  }
}

view Notice(children: view(), ...p) {
  <p class="notice" ...><Icon name={icons.triangle_alert}/>children()</p>
}
