// The preview of a fold in words, with the button that makes it.
import ../aim
import ../commentary { Commentary, Line }
import ../rules/preview { PlacedDish }
import ../rules/sheet { Sheet }
import ../shown
import ./dough { Dough }
import ./marks { Pair }

// This has to stay on the page, since readers often skip a live region that arrives with its text.
pub view Announcer() {
  <p class="sr-only" aria-live="polite" aria-atomic="true">
    {commentary.current?.spoken() else ""}
  </p>
}

pub view FoldCard(said: Commentary) {
  <section class="fold-card">
    <h2>"What will touch"</h2>
    <div class="box">
      <p class="fold-name">{said.title}</p>
      <Buttons/>
      <div class="outcome">
        for index, line in said.lines key index { <CardLine line={line}/> }
        <Aftermath sheet={said.folded} caption={said.leaves}/>
      </div>
    </div>
  </section>
}

view CardLine(line: Line) {
  match line.kind {
    :plain => <p>{line.text}</p>
    :last_fold => <p class="last-fold"><strong>{line.heading}</strong>" {line.text}"</p>
    :touch(meeting) => <div class="meeting" class.good={meeting.verdict is :fills(_)}>
      <Pair meeting={meeting}/>
      <p><b>{line.heading}</b><span>{line.text}</span></p>
    </div>
    :turning(dish) => <p
      class="turning"
      class.good={is_welcome(dish)}
      class.maybe={dish.owner is none}
    >
      {line.text}
    </p>

    // The griddle has this line, beside the edge that overhangs.
    :overhang => {}
  }
}

fn is_welcome(turning: PlacedDish) -> Bool {
  turning.owner is some(owner) and turning.is_upright == (owner == :cook)
}

// A small picture of the folded sheet. It shows an overhang that wouldn't fit on the griddle.
view Aftermath(sheet: Sheet, caption: Str) {
  grid = sheet.grid
  size = min(28, 128 / max(grid.width, grid.height))

  <div class="aftermath">
    <div
      class="miniature"
      style.width="{grid.width * size}px"
      style.height="{grid.height * size}px"
    >
      <Dough sheet={sheet} in_flight={none}/>
    </div>
    <p class="leaves">{caption}</p>
  </div>
}

view Buttons() {
  if aim.is_chosen_on_show {
    <div class="buttons">
      <button class="primary" on.click={aim.make_fold()}>"Fold it!"</button>
      <button on.click={aim.clear()}>"Cancel"</button>
    </div>
  } else if shown.can_move {
    <p class="buttons">"Click the arrow to choose it."</p>
  }
}
