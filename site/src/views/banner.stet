// The top of the page, where the cook stands among the crowd and talks.
import ../ceremony
import ../duel
import ../patter
import ./market { Market }
import ./pixels { Lettering, Portrait }

pub view Banner() {
  is_over = duel.board.is_finished()
  is_cheering = if is_over {
    ceremony.rite == :crowned or ceremony.announced is not none
  } else {
    duel.was_dish_served
  }

  <header class="banner" class.ceremonial={is_over}>
    <Market is_cheering={is_cheering}/>
    <h1><Lettering text="The Last Fold"/></h1>
    if not is_over { <Host/> }
  </header>
}

view Host() {
  live remark = patter.on_last_turn(duel.spectacle)

  <div class="host"><Portrait player={:cook} mood={@remark.mood} is_crowned={true}/></div>
  <div class="bubble">
    <strong>"Mama Zuhura"</strong>
    <p class="speech" aria-live="polite">{@remark.text}</p>
  </div>
}
