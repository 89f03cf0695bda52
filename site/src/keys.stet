// Plays the whole duel from the keyboard.
import widgets/shortcuts { Command }
import ./advice
import ./ahead { Control }
import ./aim
import ./duel
import ./rules/gestures
import ./rules/grid { Edge, Square }
import ./rules/menu { Filling }
import ./shown

// An arrow key pushes away from an edge: the right arrow, from the left one.
pub type Action = pick(Filling) | push_from(Edge) | look_from(Edge) | fold | cancel | think(Control)

pub const commands: List<Command<Action>> = [
  Command { id: :push_from(:left), label: "Fold or move right", keys: "right" },
  Command { id: :push_from(:right), label: "Fold or move left", keys: "left" },
  Command { id: :push_from(:top), label: "Fold or move down", keys: "down" },
  Command { id: :push_from(:bottom), label: "Fold or move up", keys: "up" },
  Command { id: :look_from(:left), label: "Look right", keys: "shift+right" },
  Command { id: :look_from(:right), label: "Look left", keys: "shift+left" },
  Command { id: :look_from(:top), label: "Look down", keys: "shift+down" },
  Command { id: :look_from(:bottom), label: "Look up", keys: "shift+up" },
  Command { id: :fold, label: "Make the previewed fold", keys: "f" },
  Command { id: :cancel, label: "Think again", keys: "escape" },
  Command { id: :pick(:egg), label: "Pick up egg", keys: "1" },
  Command { id: :pick(:mince), label: "Pick up mince", keys: "2" },
  Command { id: :pick(:onion), label: "Pick up onion", keys: "3" },
  Command { id: :pick(:chili), label: "Pick up chili", keys: "4" },
  Command { id: :pick(:banana), label: "Pick up banana", keys: "5" },
  Command { id: :pick(:chocolate), label: "Pick up chocolate", keys: "6" },
  Command { id: :think(:open), label: Control.open.label, keys: "t" },
  Command { id: :think(:skip), label: Control.skip.label, keys: "s" },
  Command { id: :think(:step_back), label: Control.step_back.label, keys: "z" },
  Command { id: :think(:leave), label: Control.leave.label, keys: "b" },
  Command { id: :think(:play_first), label: Control.play_first.label, keys: "p" },
]

var listener = shortcuts.Listener()
var last_focused = Square { column: 3, row: 3 }

// This is the one square that Tab stops at. The sheet may have shrunk since it had the focus.
pub live cursor = Square {
  column: min(@last_focused.column, shown.board.sheet.grid.width - 1),
  row: min(@last_focused.row, shown.board.sheet.grid.height - 1),
}

pub fn follow_focus(square: Square) { @last_focused = square }

fn can_use(action: Action) -> Bool {
  match action {
    :look_from(_) => true
    :think(control) => ahead.can_use(control)
    else => shown.can_move
  }
}

fn action_of(event: KeyEvent) -> Action? {
  @listener.press(event, commands.filter(command => can_use(command.id)))
}

pub fn press(event: KeyEvent) {
  if duel.board.is_finished() { return }
  match action_of(event) else return {
    :pick(filling) => {
      aim.pick(filling)
      focus(@cursor)
    }
    :push_from(edge) => if aim.held is none { push_fold(edge) } else { push_cursor(edge) }
    :look_from(edge) => push_cursor(edge)
    :fold => aim.make_fold()
    :cancel => aim.clear()
    :think(control) => ahead.press(control)
  }
}

fn focus(square: Square) { Window.focus("square-{square.column}-{square.row}") }

fn push_cursor(edge: Edge) {
  grid = shown.board.sheet.grid
  next = grid.slide(@cursor, edge, grid.distance(edge, @cursor) + 1)
  focus(if grid.has(next) { next } else { @cursor })
}

fn push_fold(edge: Edge) {
  fold = gestures.pushed(aim.chosen, edge) else return aim.clear()
  if fold.edge == shown.board.oil { advice.mind_the_oil() } else { aim.choose(fold) }
}
