// The move that the guest is getting ready to make.
import widgets/toasts
import ./rules/gestures
import ./rules/grid { Fold, Square }
import ./rules/menu { Filling }
import ./shown
import ./words

pub var held: Filling? = none

// A fold is previewed when the mouse moves onto its arrow, and stays once it has been chosen.
pub var chosen: Fold? = none
var glanced: Fold? = none

// The page hears each move after the arrow does, so to an arrow this is where the mouse came from.
var last_move: PointerEvent? = none

// The pointer is down on a square, and `fold` is what it suggests, even if that isn't allowed.
data Drag { pointer: Int, fold: Fold? = none }

var drag: Drag? = none
pub live is_dragging = @drag is not none

// A drag ends with a click on the square where it began, which has to be ignored.
var was_pulled = false

pub live previewed: Fold? = match shown.motion {
  :announcing(fold) | :folding(fold) => fold
  :still => if @glanced is none { @chosen } else { @glanced }
}

// Picks a tile up, or puts it back if it's the one that's held.
pub fn pick(filling: Filling) {
  if not shown.can_move or shown.board.stock(filling) == 0 { return }
  was_held = @held == filling
  clear()
  if not was_held { @held = filling }
}

fn advise(text: Str) { toasts.show(text, duration: 3s) }

pub fn warn_of_oil() {
  advise("Too hot! The {words.oil_name(shown.board.oil)} edge is spitting oil.")
}

pub fn press(square: Square, is_by_key: Bool) {
  if not shown.can_move or (@was_pulled and not is_by_key) { return }
  filling = @held else return advise("Pick a filling first, or drag the dough to fold it.")
  if shown.board.is_oily(square) { return warn_of_oil() }
  if not shown.board.is_open(square) { return advise("A tile has to go on dough.") }
  clear()
  shown.play(:lay(filling, square))
}

pub fn can_fold(fold: Fold) -> Bool { shown.can_move and shown.board.allows(:fold(fold)) }

pub fn follow_mouse(move: PointerEvent) {
  if not move.touch { @last_move = move }
}

// The pointer has moved, and is over this fold's arrow.
pub fn glance_at(fold: Fold, move: PointerEvent) {
  is_hovering = not move.touch and move.pressure == 0.0 and not @is_dragging
  if is_hovering and can_fold(fold) and @held is none and has_moved_onto(move) { @glanced = fold }
}

// A browser's "pointerenter" won't do, since it also comes when an arrow turns up under the mouse.
fn has_moved_onto(move: PointerEvent) -> Bool {
  // The page may have loaded under the mouse, so its first move can't displace a chosen fold.
  before = @last_move else return @chosen is none
  is_inside(move, move) and not is_inside(move, before)
}

// Whether `point` is in the element that heard `move`, as that's now laid out.
fn is_inside(move: PointerEvent, point: PointerEvent) -> Bool {
  0.0 <= move.x + (point.client_x - move.client_x) < move.width
    and 0.0 <= move.y + (point.client_y - move.client_y) < move.height
}

pub fn look_away() { @glanced = none }

// This matches style.css, where such a screen keeps the sheet in view while the rest scrolls.
const phone_on_its_side = "(max-width: 960px) and (max-height: 600px) and (orientation: landscape)"

pub fn choose(fold: Fold) {
  if not can_fold(fold) { return }
  clear()
  @chosen = fold
  if Window.matches_media(phone_on_its_side) { Window.scroll("html", 0, 0) }
}

pub fn grab(pointer: Int) {
  @was_pulled = false
  if shown.can_move { @drag = Drag { pointer } }
}

// The pointer is now this many squares from the middle of the one that it grabbed.
pub fn pull(pointer: Int, square: Square, across: F64, down: F64) {
  if @drag?.pointer != pointer or not (@was_pulled or gestures.is_pull(across, down)) { return }
  fold = gestures.pulled(shown.board.sheet.grid, square, across, down)
  clear()
  if fold is some(suggested) { choose(suggested) }
  @drag = Drag { pointer, fold }
  @was_pulled = true
}

pub fn let_go() {
  if @drag?.fold is some(fold) and fold.edge == shown.board.oil { warn_of_oil() }
  @drag = none
}

// This is the only way for the guest to fold, so the fold that's made is always the one on show.
pub fn make_fold() {
  fold = @previewed else return
  if not can_fold(fold) { return }
  clear()
  shown.play(:fold(fold))
}

pub fn clear() {
  @held = none
  @drag = none
  @chosen = none
  @glanced = none
}
