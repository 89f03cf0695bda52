// Dragging the dough, which chooses the fold that it suggests.
import ./advice
import ./aim
import ./rules/gestures
import ./rules/grid { Fold, Square }
import ./shown

// The pointer is down on a square, and `fold` is what it suggests, even if that isn't allowed.
data Drag { pointer: Int, fold: Fold? = none }

var current: Drag? = none
pub live is_under_way = @current is not none

// A drag ends with a click on the square where it began, which has to be ignored.
pub var was_pulled = false

pub fn grab(pointer: Int) {
  @was_pulled = false
  if shown.can_move { @current = Drag { pointer } }
}

// The pointer is now this many squares from the middle of the one that it grabbed.
pub fn pull(pointer: Int, square: Square, across: F64, down: F64) {
  if @current?.pointer != pointer or not (@was_pulled or gestures.is_pull(across, down)) { return }
  fold = gestures.pulled(shown.board.sheet.grid, square, across, down)
  aim.clear()
  if fold is some(suggested) { aim.choose(suggested) }

  // Any change of aim cancels a drag, so this one has to be taken up again.
  @current = Drag { pointer, fold }
  @was_pulled = true
}

pub fn let_go() {
  if @current?.fold is some(fold) and fold.edge == shown.board.oil { advice.mind_the_oil() }
  cancel()
}

pub fn cancel() { @current = none }
