// The preview of a fold in words, with the button that makes it.
import ../aim
import ../duel
import ../rules/board { is_too_small }
import ../rules/ending { Crown }
import ../rules/grid { Fold }
import ../rules/preview { PlacedDish, Verdict }
import ../rules/sheet { Sheet }
import ../shown
import ../words
import ./dough { Dough }
import ./marks { Pair }

fn explain(verdict: Verdict) -> Text {
  match verdict {
    :fills(order) => "Your {order.recipe.title}, for {order.price}!"
    :risk(recipe) => "She may hold {recipe.title}"
    :nothing => "Fills no order"
  }
}

fn describe_turn(placed: PlacedDish) -> Text {
  whose = match placed.owner() {
    some(:guest) => "Your"
    some(:cook) => "Her"
    none => "The maybe dish"
  }

  way = if placed.is_upright { "upside down" } else { "right way up" }
  "{whose} {placed.dish.recipe.title} turns {way}."
}

fn is_welcome(turning: PlacedDish) -> Bool {
  turning.owner() is some(owner) and turning.is_upright == (owner == :cook)
}

table foretell(crown: Crown?) -> Str {
  some(:won)    => "You would win the crown."
  some(:kept)   => "She would keep the crown."
  some(:shared) => "You would share the crown."
  none          => "The crown would depend on her secrets."
}

pub view FoldCard(fold: Fold) {
  meetings = preview.meetings(shown.outlook(), fold)
  folded = shown.board.sheet.folded(fold)

  <section class="fold-card">
    <h2>"What will touch"</h2>
    <div class="box">
      <p class="fold-name">"Folding {words.fold_name(fold)}"</p>
      <Buttons/>
      <div class="outcome" aria-live="polite">
        if is_too_small(folded.grid) { <LastFold fold={fold}/> }
        if meetings.is_empty() { <p>"No fillings will touch."</p> }
        for meeting in meetings key meeting.touch.upper.id {
          <div class="meeting" class.good={meeting.verdict is :fills(_)}>
            <Pair meeting={meeting}/>
            <p>
              <b>"{meeting.touch.upper.filling.name} onto {meeting.touch.lower.filling.name}"</b>
              <span>{explain(meeting.verdict)}</span>
            </p>
          </div>
        }
        for placed in preview.turned_over(shown.spectacle, fold, shown.maybes)
            key placed.dish.recipe {
          <p class="turning" class.good={is_welcome(placed)} class.maybe={placed.is_maybe}>
            {describe_turn(placed)}
          </p>
        }
        <Aftermath sheet={folded}/>
      </div>
    </div>
  </section>
}

// This comes straight after "Fold it!", so that no list of touches can push it off the screen.
view LastFold(fold: Fold) {
  <p class="last-fold" aria-atomic="true">
    <strong>"This is the last fold!"</strong>
    " Your dishes would pay {words.pay(ending.takings(shown.outlook(), fold), shown.scratch)} coins."
    if not shown.is_trial { " {foretell(ending.crown(duel.guests_outlook(), fold))}" }
  </p>
}

// A small picture of the folded sheet. It shows an overhang that wouldn't fit on the griddle.
view Aftermath(sheet: Sheet) {
  grid = sheet.grid
  size = min(28, 128 / max(grid.width, grid.height))

  <div class="aftermath">
    <div
      class="miniature"
      style.width="{grid.width * size}px"
      style.height="{grid.height * size}px"
    >
      <Dough sheet={sheet} in_flight={none}/>
    </div>
    <p class="leaves">"Leaves {grid.width} × {grid.height}."</p>
  </div>
}

view Buttons() {
  if aim.chosen is not none and aim.chosen == aim.previewed {
    <div class="buttons">
      <button class="primary" on.click={aim.make_fold()}>"Fold it!"</button>
      <button on.click={aim.clear()}>"Cancel"</button>
    </div>
  } else if shown.can_move {
    <p class="buttons">"Click the arrow to choose it."</p>
  }
}
