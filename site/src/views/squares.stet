// A clear button over each square of the sheet.
import ../aim
import ../drag
import ../keys
import ../rules/grid { Square }
import ../rules/plans
import ../shown
import ../words
import ./pixels { Food }

pub view Squares() {
  grid = shown.board.sheet.grid

  <div class="squares" style.--columns={grid.width} role="group" aria-label="Squares">
    for square in grid.squares() key words.square_name(square) { <SquareButton square={square}/> }
  </div>
}

// Names the orders that the held tile would line up from this square, if there are any.
fn promise_of(square: Square) -> Text? {
  filling = try aim.held
  if not shown.board.is_open(square) { return none }
  titles = shown.guest.hand
    .filter(order => plans.lines_up(shown.board.sheet, filling, square, order.recipe))
    .map(order => "{order.recipe.title}")
  if titles.is_empty() { none } else { "Lines up {titles.join(" and ")}" }
}

fn tip(square: Square, label: Text, promise: Text?) -> Text? {
  if shown.board.sheet.tiles(square).size <= 1 { return promise }
  if promise is some(it) { "{label}. {it}" } else { label }
}

fn was_just_laid(square: Square) -> Bool {
  shown.last_move is some(:lay(_, laid_on)) and laid_on == square
}

fn press(event: PointerEvent, square: Square) {
  is_by_key = event.click_count == 0
  if is_by_key or not drag.was_pulled { aim.lay_on(square) }
}

fn follow(event: PointerEvent, square: Square) {
  drag.pull(event.id, square, event.x / event.width - 0.5, event.y / event.height - 0.5)
}

view SquareButton(square: Square) {
  is_open = shown.board.is_open(square)

  label = words.square_label(shown.board.sheet, square)
  promise = promise_of(square)

  <button
    class="plain square"
    class.closed={aim.held is not none and not is_open}
    class.promising={promise is not none}
    class.just-laid={was_just_laid(square)}
    aria-description={promise}
    id="square-{square.column}-{square.row}"
    aria-label={label}
    data-tip={tip(square, label, promise)}
    tabindex={if square == keys.cursor { 0 } else { -1 }}
    on.focus={keys.follow_focus(square)}
    on.click={press(event, square)}
    on.pointerdown={if event.button == 0 { drag.grab(event.id) }}
    on.pointermove={if drag.is_under_way { follow(event, square) }}
    on.pointerup={drag.let_go()}
    on.pointercancel={drag.let_go()}
  >
    if aim.held is some(filling) and is_open { <span class="held"><Food filling={filling}/></span> }
  </button>
}
