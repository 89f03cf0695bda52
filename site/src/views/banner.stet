// The top of the page, where the cook stands among the crowd and talks.
import ../duel
import ../patter
import ./market { Market }
import ./pixels { Lettering, Portrait }

pub view Banner() {
  live remark = patter.on_last_turn(duel.current.outlook(:cook))

  <header class="banner">
    <Market is_cheering={duel.was_dish_served}/>
    <h1><Lettering text="The Last Fold"/></h1>
    <div class="host"><Portrait player={:cook} mood={@remark.mood} is_crowned={true}/></div>
    <div class="bubble">
      <strong>"Mama Zuhura"</strong>
      <p class="speech" aria-live="polite">{@remark.text}</p>
    </div>
  </header>
}
