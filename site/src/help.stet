// How the numbers are worked out, for a planner who has to stand behind them.
import icons { Icon }
import widgets/menus
import ./book { Binding }

pub view Help() {
  (soft, hard) = (Binding.paperback, Binding.hardback)

  <menus.Popover
    class="ghost icon"
    aria-label="How it's worked out"
    popup_label="How it's worked out"
    popup_class="help"
  >
    view label() { <Icon name={icons.circle_question_mark}/> }
    <p>
      <b>"Thickness"</b>
      " is one leaf of paper for every two pages, plus {millimeters(soft)} mm for a paperback's cover or {millimeters(hard)} mm for a hardback's."
    </p>
    <p>
      <b>"Weight"</b>
      " is the cover's area times the g/m² of all the leaves, plus {soft.cover_gsm} or {hard.cover_gsm.with_commas()} g/m² for the covers. If you don't give the paper's g/m², it's 0.8 times its µm."
    </p>
    <p>
      <b>"The packing"</b>
      " is the carton and pattern that put the most books on a pallet, in whole layers. Click another carton or pattern to use that instead. Cartons are filled as far as they can be, unless you type a smaller number in “Pack in cartons of”."
    </p>
    <p>
      <b>"Floor spaces"</b>
      " are one for each full pallet, and one more for anything left over. If “Titles on a pallet” is above 1, what's left of titles in the same carton and pattern shares a pallet. The largest goes first, each takes the earliest pallet that has room, and the space is counted on the title that started it."
    </p>
    <p class="muted">"Your plan is saved in this browser, and sent nowhere."</p>
  </menus.Popover>
}

fn millimeters(binding: Binding) -> F64 { F64(binding.cover_microns) / 1000.0 }
