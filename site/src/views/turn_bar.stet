// The line above the griddle, which says whose turn it is and what to do next.
import ../aim
import ../duel
import ./oil { Forecast }

fn prompt() -> Text {
  if duel.motion is :folding(_) { return "Over it goes…" }
  if duel.motion is :announcing(_) { return "She’s about to fold" }
  if not duel.is_guests_turn { return "She’s thinking…" }
  if aim.held is some(filling) { return "Lay the {filling.name}" }
  "Your turn: lay or fold"
}

pub view TurnBar() {
  <div class="turn-bar">
    <p class="prompt" class.yours={duel.is_guests_turn} role="status">{prompt()}</p>
    <Forecast/>
  </div>
}
