// Whatever the planner has to know, or do, about the current title.
import icons { Icon }
import ./controls { OnceButton }
import ./desk
import ./differences { Difference }
import ./outcome { Outcome }
import ./panel_changes
import ./proposal
import ./wording

pub view Notices(shown: Outcome) {
  missing = shown.title.missing()

  if not missing.is_empty() {
    <Notice class="problem">
      "To count its floor spaces, enter its {wording.listed(missing)}."
    </Notice>
  }

  if shown.book is some(book) and shown.load is none {
    <Notice class="problem">
      <strong>"No stocked carton works for this book."</strong>
      for carton in desk.stock.cartons {
        if proposal.try_carton(desk.stock.pallet, carton, book) is :refused(misfit) {
          <span>"{carton.name}: {misfit.reason.lower_ascii()}."</span>
        }
      }
    </Notice>
  }

  if shown.title.is_marked() {
    <Notice class="change old">
      <strong>"Measure again."</strong>
      for measurement in wording.describe_old(shown.title) key measurement.since {
        <span>{measurement.since}</span>
        <Changes changes={measurement.changes}/>
      }
      <OnceButton class="small" on.press={panel_changes.accept_measurements(shown.title.id)}>
        "Still right"
      </OnceButton>
    </Notice>
  }

  doubtful = shown.title.doubtful()

  if not doubtful.is_empty() {
    <Notice class="change doubt">
      "Check the measured {wording.listed(doubtful)}. A measurement is always used, but this is far from the estimate."
    </Notice>
  }

  if shown.is_choice_overruled()
      and shown.title.choice is some(choice)
      and shown.load is some(load) {
    <Notice class="change">{wording.describe_overruled(choice, load)}</Notice>
  }

  if shown.is_repacked() {
    <Notice class="change">
      <strong>"Measuring changed the packing."</strong>
      <Changes changes={differences.made_by_measuring(shown)}/>
      if shown.share is some(share) {
        <span>
          "It shares {share.name()}, but its floor spaces are compared as if it stood alone."
        </span>
      }
    </Notice>
  }
}

view Changes(changes: List<Difference>) {
  for change in changes key change.what {
    <span>"{change.what} " <del>{change.before}</del> " → " <b>{change.after}</b></span>
  }
}

view Notice(children: view(), ...p) {
  <p class="notice" ...><Icon name={icons.triangle_alert}/>children()</p>
}
