// The preview of a fold in words, with the button that makes it.
import ../aim
import ../duel
import ../rules/board { is_too_small }
import ../rules/grid { Fold }
import ../rules/preview { PlacedDish, Verdict }
import ../words
import ./marks { Pair }

fn explain(verdict: Verdict) -> Text {
  match verdict {
    :fills(order) => "Your {order.recipe.title}, for {order.price}!"
    :risk(recipe) => "She may hold {recipe.title}"
    :nothing => "Fills no order"
  }
}

fn describe_turn(placed: PlacedDish) -> Text {
  whose = if placed.dish.owner == :guest { "Your" } else { "Her" }
  way = if placed.is_upright { "upside down" } else { "right way up" }
  "{whose} {placed.dish.recipe.title} turns {way}."
}

pub view FoldCard(fold: Fold) {
  meetings = preview.meetings(duel.current.outlook(:guest), fold)
  after = duel.board.sheet.grid.folded(fold)

  <section class="fold-card">
    <h2>"What will touch"</h2>
    <div class="box">
      <p class="fold-name">"Folding {words.fold_name(fold)}"</p>
      <Buttons/>
      <div class="outcome" aria-live="polite">
        if meetings.is_empty() { <p>"No fillings will touch."</p> }
        for meeting in meetings key meeting.touch.upper.id {
          <div class="meeting" class.good={meeting.verdict is :fills(_)}>
            <Pair meeting={meeting}/>
            <p>
              <b>"{meeting.touch.upper.filling.name} onto {meeting.touch.lower.filling.name}"</b>
              <span>{explain(meeting.verdict)}</span>
            </p>
          </div>
        }
        for placed in preview.turned_over(duel.current.spectacle, fold) key placed.dish.recipe {
          <p class="turning" class.good={placed.is_upright == (placed.dish.owner == :cook)}>
            {describe_turn(placed)}
          </p>
        }
        <p class="leaves">
          "Leaves {after.width} × {after.height}."
          if is_too_small(after) { <strong>" This is the last fold!"</strong> }
        </p>
      </div>
    </div>
  </section>
}

view Buttons() {
  if aim.chosen is not none and aim.chosen == aim.previewed {
    <div class="buttons">
      <button class="primary" on.click={aim.make_fold()}>"Fold it!"</button>
      <button on.click={aim.clear()}>"Cancel"</button>
    </div>
  } else if duel.is_guests_turn {
    <p class="buttons">"Click the arrow to choose it."</p>
  }
}
