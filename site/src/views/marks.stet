// The preview of a fold, drawn over the sheet.
import ../rules/grid { Fold, Square }
import ../rules/preview { Meeting, Verdict }
import ../shown
import ../words
import ./creases { crease_position }
import ./dough { Fillings }
import ./pixels { Food }

pub view Marks(fold: Fold) {
  sheet = shown.board.sheet
  grid = sheet.grid
  overhang = grid.overhang(fold)

  <div
    class="marks from-{fold.edge.name}"
    style.--crease="{crease_position(grid, fold)}%"
    style.--flap="{100.0 * F64(fold.depth) / F64(grid.span(fold.edge))}%"
    style.--landing="{100.0 * F64(fold.depth - overhang) / F64(grid.span(fold.edge))}%"
    aria-hidden="true"
  >
    <div class="flap"></div>
    <div class="landing"></div>
    if words.overhang(grid, fold) is some(label) { <div class="overhang"><b>{label}</b></div> }
    for square in grid.squares() key words.square_name(square) {
      if not grid.is_lifted(fold, square) { continue }
      filling = sheet.tiles(square).last()?.filling else continue
      <Mark square={square} class="mark lifted">
        <Fillings sheet={sheet} square={square} is_on_flap={true}/>
      </Mark>
      landing = grid.mirror(fold, square)
      if grid.has(landing) and sheet.tiles(landing).is_empty() {
        <Mark square={landing} class="mark carried"><Food filling={filling}/></Mark>
      }
    }
    for meeting in preview.meetings(shown.outlook(), fold) key meeting.touch.upper.id {
      <Mark square={meeting.touch.onto} class="mark met"><Pair meeting={meeting}/></Mark>
    }
  </div>
}

view Mark(square: Square, children: view(), ...div) {
  grid = shown.board.sheet.grid
  <div
    style.width="{100.0 / F64(grid.width)}%"
    style.left="{100.0 * F64(square.column) / F64(grid.width)}%"
    style.top="{100.0 * F64(square.row) / F64(grid.height)}%"
    ...
  >
    children()
  </div>
}

// Two fillings, with one coming down on the other.
pub view Pair(meeting: Meeting) {
  <span
    class="pair"
    class.fills={meeting.verdict is :fills(_)}
    class.risk={meeting.verdict is :risk(_)}
  >
    <span class="lower"><Food filling={meeting.touch.lower.filling}/></span>
    <span class="upper"><Food filling={meeting.touch.upper.filling}/></span>
  </span>
}
