// The move that the guest is getting ready to make: a tile that's held, or a fold that's previewed.
import ./advice
import ./drag
import ./layout
import ./rules/grid { Fold, Square }
import ./rules/menu { Filling }
import ./shown

pub var held: Filling? = none

// A fold is previewed when the mouse moves onto its arrow, and stays once it has been chosen.
pub var chosen: Fold? = none
var glanced: Fold? = none

pub live previewed: Fold? = match shown.motion {
  :announcing(fold) | :folding(fold) => fold
  :still => if @glanced is none { @chosen } else { @glanced }
}

// The chosen fold is hidden while the mouse glances at another.
pub live is_chosen_on_show = @chosen is not none and @chosen == @previewed

// Picks a tile up, or puts it back if it's the one that's held.
pub fn pick(filling: Filling) {
  if not shown.can_move or shown.board.stock(filling) == 0 { return }
  was_held = @held == filling
  clear()
  if not was_held { @held = filling }
}

pub fn lay_on(square: Square) {
  if not shown.can_move { return }
  filling = @held else return advice.pick_a_filling()
  if shown.board.is_oily(square) { return advice.mind_the_oil() }
  if not shown.board.is_open(square) { return advice.lay_on_dough() }
  clear()
  shown.play(:lay(filling, square))
}

pub fn can_fold(fold: Fold) -> Bool { shown.can_move and shown.board.allows(:fold(fold)) }

pub fn glance_at(fold: Fold) {
  if can_fold(fold) and @held is none { @glanced = fold }
}

pub fn look_away() { @glanced = none }

pub fn choose(fold: Fold) {
  if not can_fold(fold) { return }
  clear()
  @chosen = fold
  layout.bring_preview_into_view()
}

// A first press on an arrow chooses its fold, and a second makes it.
pub fn press_arrow(fold: Fold) {
  if @is_chosen_on_show and @chosen == fold { make_fold() } else { choose(fold) }
}

// This is the only way for the guest to fold, so the fold that's made is always the one on show.
pub fn make_fold() {
  fold = @previewed else return
  if not can_fold(fold) { return }
  clear()
  shown.play(:fold(fold))
}

pub fn clear() {
  @held = none
  @chosen = none
  @glanced = none
  drag.cancel()
}
