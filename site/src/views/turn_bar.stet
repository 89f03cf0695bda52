// The line above the griddle, which says whose turn it is and what to do next.
import ../aim
import ../shown
import ../words
import ./oil { Forecast }

fn prompt() -> Text {
  if shown.motion is :folding(_) { return "Over it goes…" }
  if shown.motion is :announcing(_) { return "She’s about to fold" }
  if shown.scratch is some(trial) and shown.board.is_finished() {
    return words.pay_in_turn_bar(trial.pay())
  }

  if not shown.can_move { return "She’s thinking…" }
  if aim.held is some(filling) { return "Lay the {filling.name}" }
  if not shown.is_trial { return "Your turn: lay or fold" }
  if shown.board.mover == :guest { "Trial: your turn" } else { "Trial: move for her" }
}

pub view TurnBar() {
  <div class="turn-bar">
    <p class="prompt" class.yours={shown.can_move} class.on-trial={shown.is_trial} role="status">
      {prompt()}
    </p>
    if not shown.board.is_finished() { <Forecast/> }
  </div>
}
