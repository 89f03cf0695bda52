// What's on screen without scrolling.
import test_tabs { BrowserTab, becomes_true, css, wait }
import ./rules/duels { endgames, last_folds }
import ./rules/grid { Fold }
import ./rules/notation { written, written_fold }
import ./visit { are_apart, make_moves, open_duel, open_script, prompt, screens, script }
import ./words

with test_tabs

fn expect_on_screen(tab: BrowserTab, screen: (Int, Int), targets: [Text]) {
  // The page and its banner are still at the top, so nothing has scrolled.
  expect tab.bounding_boxes(css(".page, .banner")).map(box => box.y) == [0.0, 0.0]
  expect not tab.overflows_horizontally(css("html"))
  for target in targets {
    for box in tab.bounding_boxes(target) {
      expect 0.0 <= box.x and box.x + box.width <= F64(screen.0)
      expect 0.0 <= box.y and box.y + box.height <= F64(screen.1)
    }
  }
}

test "the sheet, its arrows, Fold it! and the last fold's warning are on every screen" {
  set_time_limit(3m)
  screen = screens[each(0..screens.size)]
  tab = open_script(6)
  tab.resize(screen.0, screen.1)
  arrow = tab.bounding_box("Fold 1 column from the left")
  tab.tap("Fold 1 column from the left")
  expect tab.texts(css(".last-fold"))
    == ["This is the last fold! Your dishes would pay 12 coins. You would win the crown."]
  expect_on_screen(tab, screen, [css(".square, .arrow, .last-fold"), "Fold it!"])
  expect tab.bounding_box("Fold 1 column from the left") == arrow
}

test "a full sheet is on every screen, with its arrows and Fold it!" {
  set_time_limit(3m)
  screen = screens[each(0..screens.size)]
  tab = open_script(0)
  tab.resize(screen.0, screen.1)
  tab.tap("Fold 4 columns from the left")
  expect tab.count(css(".square")) == 64 and tab.count(css(".arrow")) == 28
  expect_on_screen(tab, screen, [css(".square, .arrow"), "Fold it!"])
}

// What matters to a last fold is on screen, and scrolling down reaches the rest, with none covered.
fn expect_last_fold_in_view(tab: BrowserTab, screen: (Int, Int)) {
  expect tab.has_text(css(".last-fold"), "This is the last fold!")
  expect_on_screen(tab, screen, [css(".griddle, .square, .arrow, .fold-card button, .last-fold")])
  page = tab.bounding_box(css(".page"))
  parts = tab.bounding_boxes(css(".bubble, .orders, .turn-bar, .griddle, .fold-card, .bowls"))
    + tab.bounding_boxes(css(".trial-controls, .trial-turns, .dishes, .tools"))
  for index, box in parts {
    expect box.x >= 0.0 and box.y >= 0.0 and box.y + box.height <= page.height
    expect parts[..index].all(other => are_apart(box, other))
  }
}

// Chooses each of these last folds, in the duel and then in a trial.
fn expect_each_in_view(tab: BrowserTab, screen: (Int, Int), folds: [Fold]) {
  tab.resize(screen.0, screen.1)
  for is_trial in [false, true] {
    if is_trial { tab.press("t") }
    sheet = tab.bounding_boxes(css(".square, .arrow"))
    for fold in folds {
      tab.tap("Fold {words.fold_name(fold)}")
      expect tab.is_visible("Fold it!") and tab.bounding_boxes(css(".square, .arrow")) == sheet
      expect tab.has_text(css(".last-fold"), "crown") == not is_trial
      expect_last_fold_in_view(tab, screen)
    }
  }
}

test "any last fold of yours is in view, real or in a trial, and choosing it moves nothing" {
  set_time_limit(3m)
  screen = screens[each(0..screens.size)]

  // These are crowded duels, with sheets of three shapes and orders whose names take two lines.
  for seed in [0, 2, 5] {
    game = endgames(seed, :feast).last_where(it => it.spectacle.board.mover == :guest)
      else panic("no turn")

    // In this one, a dozen dishes have used up the deck.
    if seed == 5 { expect game.spectacle.dishes().size >= 12 }
    tab = open_duel(game.spectacle.turns.map(turn => turn.move), seed: seed)
    expect_each_in_view(tab, screen, last_folds(game.spectacle.board))
    tab.close()
  }

  expect_each_in_view(open_script(6), screen, [written_fold("bottom 1")])
}

test "the longest end of a trial fits above the griddle" {
  set_time_limit(3m)
  screen = screens[each(0..screens.size)]
  tab = open_script(4)
  tab.resize(screen.0, screen.1)
  tab.press("t")
  make_moves(tab, script[4..])
  expect prompt(tab) == "Trial over: your dishes would pay at least 12"
  expect_on_screen(tab, screen, [css(".prompt")])
  expect tab.bounding_box(css(".prompt")).height <= tab.bounding_box(css(".turn-bar")).height
  expect not tab.overflows_horizontally(css(".turn-bar"))
}

test "her last fold is in view too, with the longest sentence that it can have" {
  set_time_limit(3m)
  screen = screens[each(0..screens.size)]
  tab = open_duel(written("left 2, right 2, bottom 4, left 2, bottom 1"))
  tab.resize(screen.0, screen.1)
  expect becomes_true(3s, () => prompt(tab) == "She’s about to fold")
  expect tab.has_text(css(".last-fold"), "The crown would depend on her secrets.")
  expect_last_fold_in_view(tab, screen)
}

test "choosing a fold doesn't move a sheet that has been scrolled" {
  set_time_limit(3m)
  screen = screens[each(0..screens.size)]
  tab = open_script(0)
  tab.resize(screen.0, screen.1)
  for distance in [250.0, 2000.0] {
    tab.scroll_by(css(".turn-bar"), 0.0, distance)
    wait(1s)
    sheet = tab.bounding_box(css(".sheet"))
    tab.press("right")
    wait(1s)
    expect tab.count(css(".fold-card")) == 1 and tab.bounding_box(css(".sheet")) == sheet
    tab.press("escape")
  }
}

test "a phone on its side scrolls back to the preview, since its sheet never leaves the screen" {
  set_time_limit(3m)
  tab = open_script(6)
  tab.resize(844, 390)
  tab.scroll_by(css(".orders"), 0.0, 2000.0)
  wait(1s)
  expect tab.bounding_box(css(".page")).y < 0.0
  sheet = tab.bounding_box(css(".sheet"))
  tab.tap("Fold 1 column from the left")
  expect tab.bounding_box(css(".sheet")) == sheet
  expect_last_fold_in_view(tab, (844, 390))
}
