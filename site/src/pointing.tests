// Which fold is on show when the mouse is used along with the keys, buttons and drags.
import test_tabs { BrowserTab, css, wait }
import ./rules/board { Move }
import ./visit { make_moves, open_duel, previewed, saved_log, written }

with test_tabs

fn open_on_laptop(moves: List<Move> = []) -> BrowserTab {
  tab = open_duel(moves)
  tab.resize(1366, 768)
  tab
}

// The browser takes a moment to notice what has turned up under the mouse.
fn expect_chosen(tab: BrowserTab, name: Str) {
  wait(200ms)
  expect previewed(tab) == ["Folding {name}"] and tab.is_visible("Fold it!")
}

test "Play my first move previews the fold that was tried, wherever the mouse was left" {
  set_time_limit(3m)
  tab = open_on_laptop(written("left 4, right 2, bottom 4, bottom 1"))
  tab.point_at("Fold 1 row from the top", 25.0, 25.0)
  for key in ["t", "up", "up", "f"] { tab.press(key) }
  wait(1s)
  tab.press("p")
  expect_chosen(tab, "2 rows from the bottom")
  tab.press("f")
  wait(1s)
  tab.click("Skip to the crown")
  expect tab.texts(css(".takings")) == ["6 coins", "0 coins"]
  tab.click("New duel")
  expect tab.is_visible("You have won 1, lost 0 and tied 0.")
}

test "a real arrow that takes the place of a scratch one isn't previewed" {
  set_time_limit(3m)
  tab = open_on_laptop()
  tab.press("t")
  make_moves(tab, written("top 2"))
  tab.point_at("Fold 2 rows from the top", 25.0, 25.0)
  tab.press("p")
  expect_chosen(tab, "2 rows from the top")
  tab.press("f")
  expect saved_log(tab).moves == written("top 2")
}

test "a drag that's let go over an arrow keeps its own fold, until the mouse moves onto another" {
  set_time_limit(3m)
  tab = open_on_laptop()
  tab.hover("A4: dough")
  tab.pointer_down()
  tab.point_at("Fold 4 rows from the bottom", 10.0, 10.0)
  tab.pointer_up()
  expect_chosen(tab, "4 columns from the left")
  tab.point_at("Fold 4 rows from the bottom", 12.0, 10.0)
  expect_chosen(tab, "4 columns from the left")
  tab.hover("Fold 3 rows from the bottom")
  expect previewed(tab) == ["Folding 3 rows from the bottom"]
  tab.hover(css("h1"))
  expect_chosen(tab, "4 columns from the left")
  tab.press("f")
  expect saved_log(tab).moves == written("left 4")
}

test "nor does an arrow take over because the page was loaded under the mouse" {
  set_time_limit(3m)
  tab = open_on_laptop()
  tab.point_at("Fold 2 rows from the top", 10.0, 10.0)
  tab.reload()
  tab.press("right")
  for x in [12.0, 14.0] {
    tab.point_at("Fold 2 rows from the top", x, 10.0)
    expect_chosen(tab, "1 column from the left")
  }

  tab.click("Fold 2 rows from the top")
  expect_chosen(tab, "2 rows from the top")
}
