// A clear button over each square of the sheet.
import ../aim
import ../duel
import ../rules/grid { Square }
import ../words
import ./pixels { Food }

pub view Squares() {
  grid = duel.board.sheet.grid

  <div class="squares" style.--columns={grid.width} role="group" aria-label="Squares">
    for square in grid.squares() key words.square_name(square) { <SquareButton square={square}/> }
  </div>
}

view SquareButton(square: Square) {
  is_open = duel.board.is_open(square)

  <button
    class="plain square"
    class.closed={aim.held is not none and not is_open}
    id="square-{square.column}-{square.row}"
    aria-label={words.square_label(duel.board.sheet, square)}
    on.click={aim.lay_on(square)}
  >
    if aim.held is some(filling) and is_open { <span class="held"><Food filling={filling}/></span> }
  </button>
}
