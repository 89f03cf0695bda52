// Tells when the mouse moves onto a fold's arrow. A browser's "pointerenter" won't do, since it
// also comes when an arrow turns up under a mouse that's at rest.
import ./aim
import ./drag
import ./rules/grid { Fold }

// The page hears each move after the arrow does, so to an arrow this is where the mouse came from.
var last_move: PointerEvent? = none

pub fn move_on_page(move: PointerEvent) {
  if not move.touch { @last_move = move }
}

pub fn move_on_arrow(fold: Fold, move: PointerEvent) {
  // A move doesn't say which buttons are down, but it has some pressure while any of them is.
  is_pressed = move.pressure != 0.0
  if not (move.touch or is_pressed or drag.is_under_way) and has_entered(move) {
    aim.glance_at(fold)
  }
}

fn has_entered(move: PointerEvent) -> Bool {
  // The page may have loaded under the mouse, so its first move can't displace a chosen fold.
  before = @last_move else return aim.chosen is none

  // An arrow also hears moves that are a fraction of a pixel outside its box. If those counted, a
  // mouse that stirred along its edge would enter it again and again.
  is_inside = is_in_box(move.x, move.y, move.width, move.height)

  // Both points are measured from the arrow as it's now laid out, since it may have only just come.
  (across, down) = (move.client_x - before.client_x, move.client_y - before.client_y)
  was_inside = is_in_box(move.x - across, move.y - down, move.width, move.height)
  is_inside and not was_inside
}

fn is_in_box(x: F64, y: F64, width: F64, height: F64) -> Bool {
  0.0 <= x < width and 0.0 <= y < height
}
