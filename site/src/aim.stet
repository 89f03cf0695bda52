// The move that the guest is getting ready to make.
import ./duel
import ./rules/grid { Fold, Square }
import ./rules/menu { Filling }

pub var held: Filling? = none

// A fold is previewed while the pointer is over its arrow, and stays once it has been chosen.
pub var chosen: Fold? = none
var glanced: Fold? = none

pub live previewed: Fold? = match duel.motion {
  :announcing(fold) | :folding(fold) => fold
  :still => if @glanced is none { @chosen } else { @glanced }
}

// Picks a tile up, or puts it back if it's the one that's held.
pub fn pick(filling: Filling) {
  if not duel.is_guests_turn or duel.board.stock(filling) == 0 { return }
  was_held = @held == filling
  clear()
  if not was_held { @held = filling }
}

pub fn lay_on(square: Square) {
  filling = @held else return
  if not duel.board.is_open(square) { return }
  clear()
  duel.play(:lay(filling, square))
}

pub fn can_fold(fold: Fold) -> Bool { duel.is_guests_turn and duel.board.allows(:fold(fold)) }

pub fn glance_at(fold: Fold) {
  if can_fold(fold) and @held is none { @glanced = fold }
}

pub fn look_away() { @glanced = none }

pub fn choose(fold: Fold) {
  if not can_fold(fold) { return }
  clear()
  @chosen = fold
}

// This is the only way for the guest to fold, so the fold that's made is always the one on show.
pub fn make_fold() {
  fold = @previewed else return
  if not can_fold(fold) { return }
  clear()
  duel.play(:fold(fold))
}

pub fn clear() {
  @held = none
  @chosen = none
  @glanced = none
}
