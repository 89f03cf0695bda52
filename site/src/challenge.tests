import json
import test_tabs { BrowserTab, css, open_tab, wait }
import ./logbook { Tally }
import ./rules/board { Move }
import ./rules/notation { written }
import ./visit { open_duel, open_script, prompt, saved_log, script }

with test_tabs

fn tally(tab: BrowserTab) -> Text {
  tab.click("New duel")
  text = tab.texts(css(".tally")).join("")
  tab.click("Not now")
  text
}

test "a new duel stops whatever was under way in the old one" {
  set_time_limit(3m)
  tab = open_script(4)
  tab.double_click("Fold 3 columns from the right")

  // These catch the guest's flap in the air, her thinking, her preview, and her flap in the air.
  wait(each(100ms, 2s, 4s, 5600ms))
  tab.click("New duel")
  expect tab.is_visible("The pancake on the griddle will go to the cats.")
  tab.click("For the crown")
  wait(30s)
  expect prompt(tab) == "Your turn: lay or fold" and tab.count(css(".square")) == 64
  expect saved_log(tab).moves.is_empty() and not saved_log(tab).is_gentle
  expect tally(tab) == "You have won 0, lost 0 and tied 0."
}

test "a win is counted once, however often the ceremony is watched" {
  tab = open_script(6)
  tab.double_click("Fold 1 column from the left")
  wait(5s)
  tab.reload()
  wait(1m)
  expect tally(tab) == "You have won 1, lost 0 and tied 0."
}

// The last of these moves serves two of her dishes.
const far_behind = written("bottom 4, right 5, banana on E4, top 2")

const nearly_tied = written("left 4, top 4, left 2, top 1")

// The three counts differ, so that none can pass for another.
fn open_with_tally(moves: List<Move>) -> BrowserTab {
  tab = open_duel(moves)
  tab.store(:local, "tally", json.encode(Tally { won: 10, lost: 20, tied: 30 }))
  tab
}

fn ending(tab: BrowserTab) -> Text {
  wait(1m)
  "{tab.texts(css("h2"))[0]}. {tally(tab)}"
}

test "a win adds to the wins alone" {
  tab = open_with_tally(script[..6].list())
  tab.double_click("Fold 1 column from the left")
  expect ending(tab) == "Long may you reign. You have won 11, lost 20 and tied 30."
}

test "a loss adds to the losses alone" {
  tab = open_with_tally(far_behind + written("right 2, egg on A1"))
  tab.double_click("Fold 1 column from the left")
  expect ending(tab) == "Mama Zuhura reigns. You have won 10, lost 21 and tied 30."
}

test "a tie adds to the ties alone" {
  tab = open_with_tally(nearly_tied)
  tab.double_click("Fold 1 row from the top")
  expect ending(tab) == "Two crowns tonight. You have won 10, lost 20 and tied 31."
}

test "a duel is counted when the last fold is hers" {
  // This leaves one row of five, all in the oil, so any move of hers ends the duel.
  tab = open_with_tally(far_behind + written("top 1"))
  expect ending(tab) == "Mama Zuhura reigns. You have won 10, lost 21 and tied 30."
}

test "two duels that end together, in two tabs, are both counted" {
  won = open_with_tally(script[..6].list())
  tied = open_duel(nearly_tied, seed: 2)
  won.double_click("Fold 1 column from the left")
  tied.double_click("Fold 1 row from the top")
  expect ending(won) == "Long may you reign. You have won 11, lost 20 and tied 31."
  expect ending(tied) == "Two crowns tonight. You have won 11, lost 20 and tied 31."
}

test "a duel that's finished in two tabs is counted once" {
  first = open_with_tally(script[..6].list())
  second = open_tab("/")
  first.double_click("Fold 1 column from the left")
  second.double_click("Fold 1 column from the left")
  expect ending(second) == "Long may you reign. You have won 11, lost 20 and tied 30."
}

test "a duel adds its first ending alone, whoever ends it and whenever another tab is opened" {
  set_time_limit(3m)
  (moves, last_fold, counts) = each<(List<Move>, Text?, Text)>(
    (script[..6].list(), some("Fold 1 column from the left"), "11, lost 20 and tied 30"),
    (nearly_tied, some("Fold 1 row from the top"), "10, lost 20 and tied 31"),
    (far_behind + written("top 1"), none, "10, lost 21 and tied 30"),
  )

  // This tab has taken the same deal another way, and will win it last.
  stale = open_script(6)
  first = open_with_tally(moves)
  if last_fold is some(arrow) { first.double_click(arrow) }
  wait(each(0s, 3s, 10s))
  second = open_tab("/")
  if each(false, true) { first.reload() }
  wait(10s)
  stale.double_click("Fold 1 column from the left")
  wait(1m)
  for tab in [first, second, stale] { expect tally(tab) == "You have won {counts}." }
}

test "a second duel can be played to its end, and gets a ceremony of its own" {
  set_time_limit(3m)
  tab = open_script(7)
  wait(8s)
  tab.click("Skip to the crown")
  tab.click("New duel")
  tab.click("Gently, please")
  expect saved_log(tab).is_gentle
  for _ in 0..200 {
    if tab.is_visible("All rise") { break }
    arrow = css(".arrow:enabled:not(.arrow:enabled ~ *)")
    if tab.count(arrow) == 1 { tab.double_click(arrow) }
    wait(1s)
  }

  expect tab.is_visible("All rise") and tab.texts(css(".takings")) == ["0 coins", "0 coins"]
  wait(2m)
  expect tab.count(css(".crown")) >= 1
}

test "two tabs can play at once, and the duel that moved last is the one that's kept" {
  first = open_script(0)
  second = open_tab("/")
  first.click("egg, 4 left")
  second.click("onion, 4 left")
  first.click("A1: dough")
  second.click("A1: dough")
  expect first.is_visible("A1: egg") and second.is_visible("A1: onion")
  first.reload()
  expect first.is_visible("A1: onion")
  wait(30s)
  expect saved_log(first).replay().spectacle.turns.size == 2
}
