// The toasts that tell the guest why a move can't be made.
import widgets/toasts
import ./shown
import ./words

pub fn pick_a_filling() { show("Pick a filling first, or drag the dough to fold it.") }
pub fn lay_on_dough() { show("A tile has to go on dough.") }

pub fn mind_the_oil() {
  show("Too hot! The {words.oil_name(shown.board.oil)} edge is spitting oil.")
}

fn show(text: Str) { toasts.show(text, duration: 3s) }
