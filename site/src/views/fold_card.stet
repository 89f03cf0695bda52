// The preview of a fold in words, with the button that makes it.
import ../aim
import ../duel
import ../rules/board { is_too_small }
import ../rules/ending { Crown }
import ../rules/grid { Fold, Grid }
import ../rules/preview { PlacedDish, Verdict }
import ../rules/sheet { Sheet, Touch }
import ../shown
import ../words
import ./dough { Dough }
import ./marks { Pair }

fn explain(verdict: Verdict) -> Text {
  match verdict {
    :fills(order) => "Your {order.recipe.title}, for {order.price}!"
    :risk(recipe) => "She may hold {recipe.title}"
    :nothing => "Fills no order"
  }
}

fn describe_turn(placed: PlacedDish) -> Text {
  whose = match placed.owner() {
    some(:guest) => "Your"
    some(:cook) => "Her"
    none => "The maybe dish"
  }

  way = if placed.is_upright { "upside down" } else { "right way up" }
  "{whose} {placed.dish.recipe.title} turns {way}."
}

fn is_welcome(turning: PlacedDish) -> Bool {
  turning.owner() is some(owner) and turning.is_upright == (owner == :cook)
}

table foretell(crown: Crown?) -> Str {
  some(:won)    => "You would win the crown."
  some(:kept)   => "She would keep the crown."
  some(:shared) => "You would share the crown."
  none          => "The crown would depend on her secrets."
}

const last_fold_warning = "This is the last fold!"
const no_touches = "No fillings will touch."

// The card and the announcement share this, since the crown can take a while to work out.
live foretold_ending: Text? = describe_ending(aim.previewed)

// Returns none unless the fold is a last one.
fn describe_ending(previewed: Fold?) -> Text? {
  fold = try previewed
  if not is_too_small(shown.board.sheet.grid.folded(fold)) { return none }
  if shown.scratch is some(trial) { return words.pay_in_preview(trial.pay_after(fold)) }
  outlook = duel.guests_outlook()
  pay = words.pay_in_preview(:exactly(ending.coins_after(outlook, fold)))
  "{pay} {foretell(ending.crown(outlook, fold))}"
}

fn describe_touch(touch: Touch) -> Text {
  "{touch.upper.filling.name} onto {touch.lower.filling.name}"
}

fn describe_size(folded: Grid) -> Text { "Leaves {folded.width} × {folded.height}." }

// The whole preview as one text, for a screen reader.
fn announcement(fold: Fold) -> Text {
  grid = shown.board.sheet.grid
  var sentences: List<Text> = ["Folding {words.fold_name(fold)}."]
  if @foretold_ending is some(it) { sentences.push("{last_fold_warning} {it}") }
  meetings = preview.meetings(shown.outlook(), fold)
  if meetings.is_empty() { sentences.push(no_touches) }
  for meeting in meetings {
    stop = if meeting.verdict is :fills(_) { "" } else { "." }
    sentences.push("{describe_touch(meeting.touch)}: {explain(meeting.verdict)}{stop}")
  }

  sentences.extend(preview.turned_over(shown.spectacle, fold, shown.maybes).map(describe_turn))
  if words.overhang(grid, fold) is some(it) { sentences.push("{it}.") }
  sentences.push(describe_size(grid.folded(fold)))
  sentences.join(" ")
}

// This has to stay on the page, since readers often skip a live region that arrives with its text.
pub view Announcer() {
  <p class="sr-only" aria-live="polite" aria-atomic="true">
    {aim.previewed.map(fold => announcement(fold)) else ""}
  </p>
}

pub view FoldCard(fold: Fold) {
  meetings = preview.meetings(shown.outlook(), fold)
  folded = shown.board.sheet.folded(fold)

  <section class="fold-card">
    <h2>"What will touch"</h2>
    <div class="box">
      <p class="fold-name">"Folding {words.fold_name(fold)}"</p>
      <Buttons/>
      <div class="outcome">
        // This comes straight after "Fold it!", so no list of touches can push it off the screen.
        if @foretold_ending is some(it) {
          <p class="last-fold"><strong>{last_fold_warning}</strong>" {it}"</p>
        }
        if meetings.is_empty() { <p>{no_touches}</p> }
        for meeting in meetings key meeting.touch.upper.id {
          <div class="meeting" class.good={meeting.verdict is :fills(_)}>
            <Pair meeting={meeting}/>
            <p>
              <b>{describe_touch(meeting.touch)}</b>
              <span>{explain(meeting.verdict)}</span>
            </p>
          </div>
        }
        for placed in preview.turned_over(shown.spectacle, fold, shown.maybes)
            key placed.dish.recipe {
          <p class="turning" class.good={is_welcome(placed)} class.maybe={placed.is_maybe}>
            {describe_turn(placed)}
          </p>
        }
        <Aftermath sheet={folded}/>
      </div>
    </div>
  </section>
}

// A small picture of the folded sheet. It shows an overhang that wouldn't fit on the griddle.
view Aftermath(sheet: Sheet) {
  grid = sheet.grid
  size = min(28, 128 / max(grid.width, grid.height))

  <div class="aftermath">
    <div
      class="miniature"
      style.width="{grid.width * size}px"
      style.height="{grid.height * size}px"
    >
      <Dough sheet={sheet} in_flight={none}/>
    </div>
    <p class="leaves">{describe_size(grid)}</p>
  </div>
}

view Buttons() {
  if aim.chosen is not none and aim.chosen == aim.previewed {
    <div class="buttons">
      <button class="primary" on.click={aim.make_fold()}>"Fold it!"</button>
      <button on.click={aim.clear()}>"Cancel"</button>
    </div>
  } else if shown.can_move {
    <p class="buttons">"Click the arrow to choose it."</p>
  }
}
