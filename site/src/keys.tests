import test_tabs { BrowserTab, css, wait }
import ./logbook { Logbook }
import ./rules/board { Move }
import ./rules/notation { written }
import ./visit { open_duel, open_script, previewed, prompt, saved_log, script }

with test_tabs

fn press_all(tab: BrowserTab, names: Str) {
  for name in names.split(' ') { tab.press(name) }
}

test "a tile can be laid from the keyboard" {
  tab = open_script(0)
  press_all(tab, "4 down down up enter")
  expect saved_log(tab).moves == script[..1]
}

test "nothing can be picked from an empty bowl, by its button or its key" {
  tab = open_duel(written("egg on B2, egg on C2, egg on D2, egg on E2"))
  expect tab.is_disabled("egg, 0 left")
  press_all(tab, "1")
  expect prompt(tab) == "Your turn: lay or fold"
  press_all(tab, "2")
  expect prompt(tab) == "Lay the mince"
}

test "the arrow keys deepen a fold and take it back, and F makes it just once" {
  tab = open_script(2)
  press_all(tab, "f left left")
  expect previewed(tab) == ["Folding 2 columns from the right"]
  press_all(tab, "escape f down")
  expect previewed(tab).is_empty()
  expect tab.is_visible("Too hot! The top edge is spitting oil.")
  press_all(tab, "right right right right right left f f right f")
  wait(1s)
  expect saved_log(tab).moves == script[..3]
}

test "the arrow keys stop at the deepest fold, and drop the shallowest without a toast" {
  tab = open_duel()
  for _ in 0..9 { tab.press("right") }
  expect previewed(tab) == ["Folding 7 columns from the left"]
  expect tab.texts(css(".overhang")) == ["Overhangs by 6 columns"]
  expect tab.texts(css(".leaves")) == ["Leaves 7 × 8."]
  tab.press("down")
  expect previewed(tab) == ["Folding 1 row from the top"]
  tab.press("up")
  expect previewed(tab).is_empty() and tab.count(css(".toast")) == 0
}

test "the guest's keys do nothing on the cook's turn" {
  tab = open_script(5)
  wait(3s)
  press_all(tab, "f escape 1 enter")
  wait(1s)
  expect saved_log(tab).moves.size == 5 and previewed(tab).size == 1
}

// Folds the sheet in half, and then lays every tile. It ends on the guest's turn.
fn emptying_the_bowls() -> List<Move> {
  var log = Logbook { seed: 5, moves: script[..3].list() }
  for tile in log.replay().spectacle.board.supply {
    board = log.replay().spectacle.board
    square = board.sheet.grid.squares().first_where(it => board.is_open(it)) else panic("no room")
    log.moves.push(:lay(tile.filling, square))
  }

  log.moves + [Move.fold(log.replay().spectacle.board.legal_folds()[0])]
}

test "a thick square can be read from the keyboard when the bowls are empty" {
  tab = open_duel(emptying_the_bowls())
  expect prompt(tab) == "Your turn: lay or fold" and tab.count(css(".bowl:enabled")) == 0
  press_all(tab, "shift+up shift+up shift+up shift+left shift+left")
  wait(1s)
  expect tab.texts(css("[role=tooltip]")) == [tab.name_of(css("#square-1-0"))]
}

test "the keys reach every square without changing the move, whatever is going on" {
  set_time_limit(3m)
  (moves_made, first_key) = each((4, "escape"), (4, "1"), (4, "left"), (5, "escape"))
  tab = open_script(moves_made)
  tab.press(first_key)
  before = tab.texts(css(".prompt, .fold-name"))
  for square in saved_log(tab).replay().spectacle.board.sheet.grid.squares() {
    press_all(tab, "shift+up shift+left ".repeat(3).trim())
    for _ in 0..square.column { tab.press("shift+right") }
    for _ in 0..square.row { tab.press("shift+down") }
    expect tab.is_focused(css("#square-{square.column}-{square.row}"))
  }

  expect tab.texts(css(".prompt, .fold-name")) == before
}

test "a trial can be opened, played, skipped, undone and made real from the keyboard" {
  tab = open_script(0)
  press_all(tab, "s z b p t s p 4 down enter t s s right right right right f z")
  wait(1s)
  expect tab.count(css(".trial-turns li")) == 3 and tab.texts(css(".dish")) == ["Monsoon yours 8"]
  press_all(tab, "z z")
  expect prompt(tab) == "Trial: move for her" and saved_log(tab).moves.is_empty()
  press_all(tab, "p t")
  expect prompt(tab) == "She’s thinking…" and saved_log(tab).moves == script[..1]
}

test "the keys still work once a trial has stopped" {
  tab = open_script(6)
  press_all(tab, "t right f")
  wait(1s)
  press_all(tab, "s 1 left f shift+up shift+left")
  expect prompt(tab) == "Trial over: your dishes would pay 12"
  expect tab.is_focused(css("#square-0-0")) and tab.count(css(".trial-turns li")) == 1
  press_all(tab, "b")
  expect prompt(tab) == "Your turn: lay or fold"
}
