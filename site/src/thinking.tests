// Thinking ahead on a scratch sheet.
import test_tabs { BrowserTab, css, open_tab, wait }
import ./rules/board { Move }
import ./rules/game { Game }
import ./rules/grid { Edge, Fold }
import ./rules/notation { written }
import ./rules/trial { Trial }
import ./visit {
  duel_shown, make_moves, open_duel, open_script, previewed, prompt, saved_log, script,
}

with test_tabs

// Makes the script's first moves for real, and tries the ones after them up to `tried_to`.
fn open_trial(made: Int, tried_to: Int) -> BrowserTab {
  tab = open_script(made)
  tab.click("Think ahead")
  make_moves(tab, script[made..tried_to])
  tab
}

fn is_real(tab: BrowserTab) -> Bool {
  prompt(tab) == "Your turn: lay or fold" and not tab.is_visible("Scratch sheet")
}

test "a whole duel on trial has no ceremony, and leaves the duel, its save and the tally alone" {
  set_time_limit(3m)
  tab = open_script(0)
  (before, saved) = (duel_shown(tab), tab.stored(:local, "duel"))
  speech = tab.texts(css(".speech"))
  tab.click("Think ahead")
  expect tab.is_visible("Scratch sheet") and prompt(tab) == "Trial: your turn"
  make_moves(tab, script[..1])
  wait(1m)
  expect prompt(tab) == "Trial: move for her" and tab.texts(css(".speech")) == speech
  make_moves(tab, script[1..])
  wait(1m)
  expect tab.count(css(".square")) == 4 and tab.count(css(".arrow:enabled, .bowl:enabled")) == 0
  expect tab.count(css(".coronation, .cheering")) == 0 and tab.texts(css(".speech")) == speech

  tab.click("Back to the duel")
  wait(1m)
  expect is_real(tab) and duel_shown(tab) == before and tab.count(css(".square")) == 64
  expect tab.texts(css(".stock")) == ["4", "4", "4", "4", "4", "4"]
  expect tab.stored(:local, "duel") == saved and tab.stored(:local, "tally") is none
}

test "a reload, or a second tab, shows the real duel" {
  set_time_limit(3m)
  before = duel_shown(open_script(4))
  tab = open_trial(4, 7)
  second = open_tab("/")
  tab.reload()
  for it in [tab, second] {
    expect is_real(it) and duel_shown(it) == before and it.count(css(".square")) == 16
    it.click("New duel")
    expect it.is_visible("You have won 0, lost 0 and tied 0.")
  }
}

test "a trial flap that's in the air is dropped with its trial, and lands on no other sheet" {
  set_time_limit(3m)
  tab = open_trial(4, 4)
  tab.double_click("Fold 3 columns from the right")
  is_new = each(false, true)
  if is_new { tab.click("New duel") }
  tab.click(if is_new { "Gently, please" } else { "Back to the duel" })
  expect is_real(tab)
  tab.click("Think ahead")
  wait(10s)
  expect prompt(tab) == "Trial: your turn"
  expect (tab.count(css(".square")), saved_log(tab).moves.size)
    == if is_new { (64, 0) } else { (16, 4) }
}

test "a fold that was chosen in a trial isn't left waiting on the real sheet" {
  tab = open_trial(4, 4)
  tab.click("Fold 1 row from the top")
  expect tab.is_visible("Fold it!")
  tab.click("Back to the duel")
  expect not tab.is_visible("Fold it!")
}

test "there's no thinking ahead while a real flap is in the air, or on her turn" {
  tab = open_script(4)
  tab.double_click("Fold 1 row from the top")
  expect tab.is_disabled("Think ahead")
  wait(1s)
  expect prompt(tab) == "She’s thinking…" and tab.is_disabled("Think ahead")
}

fn forecast(tab: BrowserTab) -> List<Text> { tab.texts(css(".forecast span")) }
fn hand(tab: BrowserTab) -> List<Text> { tab.texts(css(".ticket b")) }
fn turns(tab: BrowserTab) -> List<Text> { tab.texts(css(".trial-turns li")) }

test "the oil forbids an edge for two turns, and only her turn can be skipped" {
  tab = open_trial(0, 0)
  expect tab.count(css(".arrow.from-right:disabled")) == 7 and tab.is_disabled("Skip her turn")
  tab.click("chili, 4 left")
  tab.click("H3: dough")
  expect tab.is_visible("Too hot! The right edge is spitting oil.")
  tab.click("D5: dough")
  expect tab.is_enabled("chili, 3 left") and forecast(tab) == ["Oil: left", "Next turn: unknown"]
  expect tab.count(css(".arrow.from-left:disabled")) == 7 and tab.count(css(".strip")) == 1

  tab.click("Skip her turn")
  expect forecast(tab) == ["Oil: unknown", "Next turn: unknown"] and tab.count(css(".strip")) == 0
  expect tab.count(css(".arrow:enabled")) == 28 and tab.is_disabled("Skip her turn")
  tab.click("egg, 4 left")
  tab.click("H3: dough")
  expect tab.is_visible("H3: egg") and tab.count(css(".toast")) == 1
  tab.click("Step back")

  tab.click("Ready: show Monsoon")
  expect tab.texts(css(".meeting b")) == ["chili onto banana"]
  tab.click("Fold it!")
  expect tab.is_disabled("Step back") and tab.is_disabled("Play my first move")
  wait(1s)
  expect tab.texts(css(".dish")) == ["Monsoon yours 8"]
  expect hand(tab) == ["Spice Island", "Cocoa Custard", "Face down"]
  expect not tab.screen().contains("Pili Pili Fire")
  expect turns(tab)
    == ["You lay chili on D5.", "Her turn is skipped.", "You fold 4 columns from the left."]
}

test "stepping back undoes the turns one by one, as far as the start" {
  set_time_limit(3m)
  tab = open_trial(0, 7)
  expect turns(tab)[3] == "She folds 4 rows from the top." and tab.is_disabled("Skip her turn")
  for _ in 0..5 { tab.click("Step back") }
  expect tab.count(css(".square")) == 64
  expect tab.is_visible("D5: chili") and tab.is_visible("F1: banana")
  expect turns(tab) == ["You lay chili on D5.", "She lays banana on F1."]
  expect hand(tab) == ["Monsoon", "Spice Island", "Cocoa Custard"] and tab.count(css(".dish")) == 0

  for _ in 0..2 { tab.click("Step back") }
  expect tab.texts(css(".stock")) == ["4", "4", "4", "4", "4", "4"]
  expect forecast(tab) == ["Oil: right", "Next turn: left"]
  expect tab.is_disabled("Step back") and tab.is_disabled("Play my first move")
}

test "playing a first move that's a tile lays it for real, and does no more" {
  tab = open_trial(0, 1)
  tab.click("Skip her turn")
  make_moves(tab, script[2..3])
  tab.click("Play my first move")
  expect saved_log(tab).moves == script[..1] and prompt(tab) == "She’s thinking…"
  expect tab.is_visible("D5: chili") and hand(tab) == ["Monsoon", "Spice Island", "Cocoa Custard"]
  wait(1m)
  expect is_real(tab) and saved_log(tab).moves.size == 2
}

test "playing a first move that's a fold only previews it" {
  tab = open_trial(4, 7)
  tab.click("Play my first move")
  wait(1m)
  expect is_real(tab) and saved_log(tab).moves == script[..4]
  tab.click("Fold it!")
  expect saved_log(tab).moves == script[..5]
}

test "a trial goes on by itself while another tab plays the duel" {
  tab = open_trial(0, 1)
  other = open_tab("/")
  make_moves(other, script[1..2])
  make_moves(tab, script[1..3])
  expect saved_log(tab).moves == script[1..2] and turns(tab).size == 3
  tab.click("Back to the duel")
  expect is_real(tab) and tab.is_visible("F1: dough") and saved_log(tab).moves == script[1..2]
}

test "a touch that she may hold is a maybe dish, whether it's hers, undealt or face down" {
  set_time_limit(3m)
  tab = open_trial(0, 4)
  tab.click("Fold 3 columns from the right")
  expect tab.texts(css(".meeting p span"))
    == ["She may hold Kachumbari", "She may hold Pili Pili Fire"]
  expect tab.texts(css(".turning.maybe:not(.good)"))
    == ["The maybe dish Midnight Dhow turns right way up."]
  tab.click("Fold it!")
  wait(1s)
  make_moves(tab, script[5..])
  expect tab.texts(css(".dish")) == [
    "Monsoon yours, upside down 4",
    "Midnight Dhow maybe",
    "Kachumbari maybe, upside down",
    "Pili Pili Fire maybe",
  ]
  expect tab.count(css(".flags .owned-by-nobody")) == 3 and tab.count(css(".owned-by-cook")) == 0
  expect prompt(tab) == "Trial over: your dishes would pay at least 4"
}

test "a trial's end adds up the guest's real and trial dishes" {
  set_time_limit(3m)
  tab = open_trial(4, 5)
  expect tab.texts(css(".dish")).has("Pili Pili Fire yours 8") and forecast(tab)[0] == "Oil: bottom"
  make_moves(tab, script[5..])
  expect tab.texts(css(".dish")) == [
    "Monsoon yours, upside down 4",
    "Midnight Dhow hers ?",
    "Pili Pili Fire yours 8",
    "Kachumbari maybe, upside down",
  ]
  expect prompt(tab) == "Trial over: your dishes would pay at least 12"
  expect tab.texts(css(".ending")) == [
    "Too small to fold. Your dishes would pay at least 12 coins in all. Maybe dishes don’t count.",
  ]
}

test "a trial's note begins with advice and ends with the pay, when the oil's forecast goes" {
  tab = open_duel(written("left 4, right 2, bottom 4, bottom 1"))
  tab.click("Think ahead")
  expect tab.texts(css(".notes"))
    == ["Nothing here is real. Move for yourself, and then for her, to see where a plan leads."]
  expect forecast(tab).size == 2
  make_moves(tab, written("bottom 2"))
  expect tab.texts(css(".notes > :last-child"))
    == ["Too small to fold. Your dishes would pay 6 coins in all."]
  expect forecast(tab).is_empty()
}

test "a trial isn't a duel under way, and outlasts a new duel that's turned down" {
  tab = open_trial(0, 0)
  make_moves(tab, written("top 2"))
  tab.click("New duel")
  expect tab.is_visible("Not now") and not tab.has_text(css("dialog"), "will go to the cats")
  tab.click("Not now")
  expect prompt(tab) == "Trial: move for her" and turns(tab) == ["You fold 2 rows from the top."]
}

// Takes up an order's offer, and gives the turns that were tried and the fold that's previewed.
fn two_folds(tab: BrowserTab, title: Str) -> Text {
  tab.click("Two folds: show {title}")
  expect tab.has_text(css(".meeting.good"), title) and tab.count(css(".two-folds")) == 0
  (turns(tab) + previewed(tab)).join(" ")
}

test "an order that's two folds away offers them, and one that's farther doesn't" {
  tab = open_script(0)
  expect tab.count(css(".ticket:first-child button")) == 0
  expect two_folds(tab, "Spice Island")
    == "You fold 1 row from the top. Her turn is skipped. Folding 4 rows from the bottom"
  expect tab.texts(css(".leaves")) == ["Leaves 8 × 4."]
  tab.click("Fold it!")
  wait(1s)
  expect tab.texts(css(".dish")).has("Spice Island yours 6")

  tab.click("Back to the duel")
  expect two_folds(tab, "Cocoa Custard")
    == "You fold 3 rows from the top. Her turn is skipped. Folding 2 columns from the left"
  expect tab.texts(css(".leaves")) == ["Leaves 6 × 5."]

  tab.click("Play my first move")
  wait(1m)
  expect is_real(tab) and tab.count(css(".square")) == 64 and saved_log(tab).moves.is_empty()
  expect previewed(tab) == ["Folding 3 rows from the top"]
  tab.click("Fold it!")
  expect saved_log(tab).moves == written("top 3")
}

test "the first of two folds keeps clear of the oil, and a ready order doesn't offer two" {
  tab = open_script(2)
  expect tab.is_visible("Ready: show Monsoon") and not tab.is_visible("Two folds: show Monsoon")
  expect two_folds(tab, "Spice Island")
    == "You fold 7 rows from the bottom. Her turn is skipped. Folding 4 rows from the top"
  tab.click("Back to the duel")
  expect two_folds(tab, "Cocoa Custard")
    == "You fold 6 columns from the right. Her turn is skipped. Folding 5 rows from the bottom"
}

test "two folds aren't offered on her turn" { expect open_script(1).count(css(".two-folds")) == 0 }

test "on a phone a trial is played by taps and drags, with its buttons in reach" {
  set_time_limit(3m)
  tab = open_script(0)
  tab.resize(360, 740)
  for label in ["Think ahead", "chili, 4 left", "D5: dough", "Skip her turn"] { tab.tap(label) }
  button = tab.bounding_box("Step back")
  expect button.y + button.height <= 740.0 and not tab.overflows_horizontally(css("html"))
  tab.tap("chocolate, 4 left")
  expect not tab.overflows_horizontally(css(".turn-bar"))

  tab.finger_down("D5: chili", 15.0, 15.0)
  tab.finger_move("E5: banana", 15.0, 15.0)
  tab.finger_up()
  tab.tap("Fold it!")
  wait(1s)
  expect tab.texts(css(".dish")) == ["Monsoon yours 8"] and saved_log(tab).moves.is_empty()
}

test "the keys go on working when the focused button is disabled or goes" {
  set_time_limit(3m)
  tab = open_trial(0, 1)

  // A tap moves this test to Chromium, which has its own ways with the focus.
  tab.tap("Skip her turn")
  tab.press("z")
  expect turns(tab) == ["You lay chili on D5."]
  tab.press("b")
  tab.press_in("Two folds: show Spice Island", "enter")
  tab.press("f")
  wait(1s)
  expect turns(tab).size == 3
}

test "the help explains thinking ahead, lists its keys, and fits a phone" {
  tab = open_script(0)
  tab.resize(360, 740)
  tab.click("Help")
  tab.click(css("[role=tab]", text: "Think ahead"))
  expect tab.has_text(css("dialog"), "puts a scratch copy of the duel on the griddle")
  expect not tab.overflows_horizontally(css("dialog"))
  expect not tab.overflows_horizontally(css("[role=tablist]"))
  tab.click("Keys")
  expect tab.has_text(css("dialog"), "Play my first move")
}

test "no button appears where Play my first move has just been pressed" {
  set_time_limit(3m)
  tab = open_trial(4, 5)
  tab.resize(each(360, 800, 1280), 1200)
  pressed = tab.bounding_box("Play my first move")
  tab.click("Play my first move")
  for label in ["Think ahead", "Fold it!"] {
    button = tab.bounding_box(label)
    expect button.y + button.height <= pressed.y or button.y >= pressed.y + pressed.height
  }
}

// Lays every tile, and then folds one row or column at a time.
fn longest_trial() -> List<Move> {
  var trial = Trial(Game(5).outlook(:guest))
  while not trial.board().is_finished() {
    board = copy trial.board()
    if board.supply.first() is some(tile) {
      square = board.sheet.grid.squares().first_where(it => board.is_open(it)) else panic("no room")
      trial.play(:lay(tile.filling, square))
    } else {
      edge: Edge = if board.sheet.grid.width > board.sheet.grid.height { :left } else { :top }
      trial.play(:fold(Fold { edge, depth: 1 }))
    }
  }

  trial.turns.filter_map(turn => turn.move)
}

test "the longest trial, with all her turns skipped, can be played and taken back" {
  set_time_limit(3m)
  tab = open_trial(0, 0)
  before = duel_shown(tab)
  for move in longest_trial() {
    make_moves(tab, [move])
    tab.press("s")
  }

  expect turns(tab).size == 71 and prompt(tab).starts_with("Trial over")
  for _ in 0..71 { tab.press("z") }
  expect duel_shown(tab) == before and turns(tab).is_empty()
}

test "clicking at random in a trial never breaks the page" {
  set_time_limit(3m)
  tab = open_trial(4, each(5, 7))
  expect tab.run_random_steps(40) succeeds
}
