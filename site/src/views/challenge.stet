// The button and dialog that start a new duel.
import widgets/dialog
import ../aim
import ../ceremony
import ../duel
import ../shown
import ./pixels { Lettering }

var is_asking = false

fn begin(is_gentle: Bool) {
  @is_asking = false
  aim.clear()
  shown.drop_trial()
  duel.begin(is_gentle)
  ceremony.reset()
}

pub view NewDuelButton(...button) {<button on.click={@is_asking = true} ...>"New duel"</button>}

pub view Challenge() {
  if not @is_asking { return }

  tally = duel.tally
  is_under_way = not duel.board.is_finished() and not duel.spectacle.turns.is_empty()

  <dialog.Dialog aria-label="A fresh sheet" on.close={@is_asking = false}>
    <div class="stack">
      <h2><Lettering text="A fresh sheet"/></h2>
      <p>"“Shall I cook as I do for the crown, or as I do for my grandchildren?”"</p>
      if is_under_way {
        <p class="warning">"The pancake on the griddle will go to the cats."</p>
      }
      <div class="row">
        <button class="primary" on.click={begin(false)}>"For the crown"</button>
        <button on.click={begin(true)}>"Gently, please"</button>
        <button on.click={@is_asking = false}>"Not now"</button>
      </div>
      <p class="muted tally">
        "You have won {tally.won}, lost {tally.lost} and tied {tally.tied}."
      </p>
    </div>
  </dialog.Dialog>
}
