import widgets/toasts
import widgets/tooltips
import ./aim
import ./band
import ./duel
import ./keys
import ./views/banner { Banner }
import ./views/bowls { Bowls }
import ./views/challenge { Challenge, NewDuelButton }
import ./views/coronation { Coronation }
import ./views/dishes { Dishes }
import ./views/fold_card { FoldCard }
import ./views/griddle { Griddle }
import ./views/help { HelpButton, Primer }
import ./views/orders { Orders }
import ./views/sound_button { SoundButton }
import ./views/turn_bar { TurnBar }

view Page() {
  <div
    class="page dark"
    on.pointerup={band.wake()}
    on.keyup={band.wake()}
    on.keydown={keys.press(event)}
  >
    <Banner/>
    if duel.board.is_finished() { <Coronation/> } else { <Stall/> }
    <Challenge/>
    <tooltips.Tooltips/>
    <toasts.ToastList/>
  </div>
}

view Stall() {
  <main class="stall">
    <div class="wing">
      <Orders/>
      <Bowls/>
      <div class="tools"><NewDuelButton/><HelpButton/><SoundButton/></div>
    </div>
    <div class="middle"><TurnBar/><Griddle/></div>
    <div class="wing">
      if aim.previewed is some(fold) {
        <FoldCard fold={fold}/>
      } else if duel.current.guest.filled.is_empty() {
        <Primer/>
      }
      <Dishes/>
    </div>
  </main>
}
