// The screen that ends a duel.
import ../art/people { Mood }
import ../ceremony
import ../duel
import ../rules/board { Player }
import ../rules/slice
import ./challenge { NewDuelButton }
import ./pixels { Food, Lettering, Portrait }
import ./platter { Platter }
import ./sound_button { SoundButton }

fn heading() -> Text {
  match ceremony.rite {
    :presenting => "All rise"
    :cutting => "The knife"
    :reading => "Layer {ceremony.layers_shown} of {ceremony.section.layers}"
    :crowned => match ceremony.section.winner() {
      some(:guest) => "Long may you reign"
      some(:cook) => "Mama Zuhura reigns"
      none => "Two crowns tonight"
    }
  }
}

pub view Coronation() {
  <main class="coronation">
    <div class="dais">
      <h2><Lettering text={heading()}/></h2>
      <Platter/>
      <p class="speech" aria-live="polite">"“{ceremony.speech}”"</p>
      <div class="row">
        if ceremony.rite != :crowned {
          <button autofocus on.click={ceremony.skip_ahead()}>"Skip to the crown"</button>
        } else {
          <NewDuelButton class="primary" autofocus/>
        }
        <SoundButton/>
      </div>
    </div>
    <Claimant player={:guest} name="You"/>
    <Claimant player={:cook} name="Mama Zuhura"/>
  </main>
}

fn mood_of(player: Player) -> Mood {
  if ceremony.is_crowned(player) { return :delighted }
  finding = ceremony.announced else return :warm
  if finding.dish.owner == player { :delighted } else { :impressed }
}

view Claimant(player: Player, name: Str) {
  unfilled = duel.revealed().seat_of(player).hand.map(order => "{order.recipe.title}")

  <section class="claimant {player.name}">
    <Portrait player={player} mood={mood_of(player)} is_crowned={ceremony.is_crowned(player)}/>
    <h3>{name}</h3>
    <p class="takings"><Lettering text="{slice.takings(ceremony.found, player)}"/>" coins"</p>
    <ul>
      for finding in ceremony.found key finding.dish.recipe {
        if finding.dish.owner != player { continue }
        recipe = finding.dish.recipe
        <li>
          <span class="pairing"><Food filling={recipe.upper}/><Food filling={recipe.lower}/></span>
          <p>
            "{recipe.title} "
            if not finding.is_upright { <small>"upside down: half of {finding.price} "</small> }
          </p>
          <b>{finding.coins()}</b>
        </li>
      }
    </ul>
    if ceremony.rite == :crowned and not unfilled.is_empty() {
      <p class="unfilled">"Still in hand: {unfilled.join(", ")}"</p>
    }
  </section>
}
