// The move that the guest is getting ready to make.
import ./duel
import ./rules/grid { Square }
import ./rules/menu { Filling }

pub var held: Filling? = none

// Picks a tile up, or puts it back if it's the one that's held.
pub fn pick(filling: Filling) {
  if not duel.is_guests_turn or duel.board.stock(filling) == 0 { return }
  was_held = @held == filling
  clear()
  if not was_held { @held = filling }
}

pub fn lay_on(square: Square) {
  filling = @held else return
  if not duel.board.is_open(square) { return }
  clear()
  duel.play(:lay(filling, square))
}

pub fn clear() { @held = none }
