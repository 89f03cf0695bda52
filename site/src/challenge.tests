import test_tabs { BrowserTab, css, open_tab, wait }
import ./visit { open_script, prompt, saved_log }

with test_tabs

fn tally(tab: BrowserTab) -> Text {
  tab.click("New duel")
  text = tab.texts(css(".tally")).join("")
  tab.click("Not now")
  text
}

test "a new duel stops whatever was under way in the old one" {
  set_time_limit(3m)
  tab = open_script(4)
  tab.double_click("Fold 3 columns from the right")

  // These catch the guest's flap in the air, her thinking, her preview, and her flap in the air.
  wait(each(100ms, 2s, 4s, 5600ms))
  tab.click("New duel")
  expect tab.is_visible("The pancake on the griddle will go to the cats.")
  tab.click("For the crown")
  wait(30s)
  expect prompt(tab) == "Your turn: lay or fold" and tab.count(css(".square")) == 64
  expect saved_log(tab).moves.is_empty() and not saved_log(tab).is_gentle
}

test "a win is counted once, however often the ceremony is watched" {
  tab = open_script(6)
  tab.double_click("Fold 1 column from the left")
  wait(5s)
  tab.reload()
  wait(1m)
  expect tally(tab) == "You have won 1, lost 0 and tied 0."
}

test "a second duel can be played to its end, and gets a ceremony of its own" {
  set_time_limit(3m)
  tab = open_script(7)
  wait(8s)
  tab.click("Skip to the crown")
  tab.click("New duel")
  tab.click("Gently, please")
  expect saved_log(tab).is_gentle
  for _ in 0..200 {
    if tab.is_visible("All rise") { break }
    arrow = css(".arrow:enabled:not(.arrow:enabled ~ *)")
    if tab.count(arrow) == 1 { tab.double_click(arrow) }
    wait(1s)
  }

  expect tab.is_visible("All rise") and tab.texts(css(".takings")) == ["0 coins", "0 coins"]
  wait(2m)
  expect tab.count(css(".crown")) >= 1
}

test "two tabs can play at once, and the duel that moved last is the one that's kept" {
  first = open_script(0)
  second = open_tab("/")
  first.click("egg, 4 left")
  second.click("onion, 4 left")
  first.click("A1: dough")
  second.click("A1: dough")
  expect first.is_visible("A1: egg") and second.is_visible("A1: onion")
  first.reload()
  expect first.is_visible("A1: onion")
  wait(30s)
  expect saved_log(first).replay().spectacle.turns.size == 2
}
