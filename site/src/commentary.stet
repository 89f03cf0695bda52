// What the preview of a fold says. The card draws it, and a screen reader is read the same lines.
import ./aim
import ./duel
import ./rules/board { is_too_small }
import ./rules/ending { Crown }
import ./rules/grid { Fold }
import ./rules/preview { Meeting, PlacedDish, Verdict }
import ./rules/sheet { Sheet }
import ./shown
import ./words

// `leaves` is the caption for a picture of the `folded` sheet.
pub data Commentary { title: Text, lines: List<Line>, folded: Sheet, leaves: Text }

pub data Line { heading: Text = "", text: Text, kind: LineKind = :plain }

// A line's kind decides only how the card draws it.
pub type LineKind = plain | last_fold | touch(Meeting) | turning(PlacedDish) | overhang

// This is worked out once for each preview, since the crown can take a while.
pub live current: Commentary? = aim.previewed.map(fold => describe(fold))

fn describe(fold: Fold) -> Commentary {
  sheet = shown.board.sheet
  folded = sheet.folded(fold)
  var lines = List<Line>()

  // This comes first, so that no list of touches can push it off the screen.
  if is_too_small(folded.grid) {
    lines.push(Line { heading: "This is the last fold!", text: foretell(fold), kind: :last_fold })
  }

  meetings = preview.meetings(shown.outlook(), fold)
  if meetings.is_empty() { lines.push(Line { text: "No fillings will touch." }) }
  lines.extend(meetings.map(describe_touch))
  lines.extend(preview.turned_over(shown.dishes, sheet.grid, fold).map(describe_turn))
  if words.overhang(sheet.grid, fold) is some(text) { lines.push(Line { text, kind: :overhang }) }

  leaves = "Leaves {folded.grid.width} × {folded.grid.height}."
  Commentary { title: "Folding {words.fold_name(fold)}", lines, folded, leaves }
}

// A trial crowns nobody.
fn foretell(fold: Fold) -> Text {
  if shown.scratch is some(trial) { return words.pay_in_preview(trial.pay_after(fold)) }
  outlook = duel.guests_outlook()
  pay = words.pay_in_preview(:exactly(ending.coins_after(outlook, fold)))
  "{pay} {describe_crown(ending.crown(outlook, fold))}"
}

table describe_crown(crown: Crown?) -> Str {
  some(:won)    => "You would win the crown."
  some(:kept)   => "She would keep the crown."
  some(:shared) => "You would share the crown."
  none          => "The crown would depend on her secrets."
}

fn describe_touch(meeting: Meeting) -> Line {
  heading = "{meeting.touch.upper.filling.name} onto {meeting.touch.lower.filling.name}"
  Line { heading, text: explain(meeting.verdict), kind: :touch(meeting) }
}

fn explain(verdict: Verdict) -> Text {
  match verdict {
    :fills(order) => "Your {order.recipe.title}, for {order.price}!"
    :risk(recipe) => "She may hold {recipe.title}"
    :nothing => "Fills no order"
  }
}

fn describe_turn(placed: PlacedDish) -> Line {
  whose = match placed.owner {
    some(:guest) => "Your"
    some(:cook) => "Her"
    none => "The maybe dish"
  }

  way = if placed.is_upright { "upside down" } else { "right way up" }
  Line { text: "{whose} {placed.recipe.title} turns {way}.", kind: :turning(placed) }
}

// The whole preview as one text, for a screen reader.
pub fn Commentary.spoken(self) -> Text {
  var parts: List<Text> = [with_pause(@title, ".")]
  for line in @lines {
    if not line.heading.is_empty() { parts.push(with_pause(line.heading, ":")) }
    parts.push(with_pause(line.text, "."))
  }

  parts.push(@leaves)
  parts.join(" ")
}

// The card's layout keeps its labels apart, but a screen reader pauses only at punctuation.
fn with_pause(text: Str, mark: Str) -> Text {
  if text.ends_with(".") or text.ends_with("!") { text } else { "{text}{mark}" }
}
