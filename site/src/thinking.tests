// Thinking ahead on a scratch sheet.
import test_tabs { BrowserTab, css, open_tab, wait }
import ./visit { duel_shown, make_moves, open_script, prompt, saved_log, script }

with test_tabs

// Makes the script's first moves for real, and tries the ones after them up to `tried_to`.
fn open_trial(made: Int, tried_to: Int) -> BrowserTab {
  tab = open_script(made)
  tab.click("Think ahead")
  make_moves(tab, script[made..tried_to])
  tab
}

fn is_real(tab: BrowserTab) -> Bool {
  prompt(tab) == "Your turn: lay or fold" and not tab.is_visible("Scratch sheet")
}

test "a whole duel on trial has no ceremony, and leaves the duel, its save and the tally alone" {
  set_time_limit(3m)
  tab = open_script(0)
  (before, saved) = (duel_shown(tab), tab.stored(:local, "duel"))
  speech = tab.texts(css(".speech"))
  tab.click("Think ahead")
  expect tab.is_visible("Scratch sheet") and prompt(tab) == "Trial: your turn"
  make_moves(tab, script[..1])
  wait(1m)
  expect prompt(tab) == "Trial: move for her" and tab.texts(css(".speech")) == speech
  make_moves(tab, script[1..])
  wait(1m)
  expect tab.count(css(".square")) == 4 and tab.count(css(".arrow:enabled, .bowl:enabled")) == 0
  expect tab.count(css(".coronation, .cheering")) == 0 and tab.texts(css(".speech")) == speech

  tab.click("Back to the duel")
  wait(1m)
  expect is_real(tab) and duel_shown(tab) == before and tab.count(css(".square")) == 64
  expect tab.texts(css(".stock")) == ["4", "4", "4", "4", "4", "4"]
  expect tab.stored(:local, "duel") == saved and tab.stored(:local, "tally") is none
}

test "a reload, or a second tab, shows the real duel" {
  set_time_limit(3m)
  before = duel_shown(open_script(4))
  tab = open_trial(4, 7)
  second = open_tab("/")
  tab.reload()
  for it in [tab, second] {
    expect is_real(it) and duel_shown(it) == before and it.count(css(".square")) == 16
    it.click("New duel")
    expect it.is_visible("You have won 0, lost 0 and tied 0.")
  }
}

test "a trial flap that's in the air is dropped with its trial, and lands on no other sheet" {
  set_time_limit(3m)
  tab = open_trial(4, 4)
  tab.double_click("Fold 3 columns from the right")
  is_new = each(false, true)
  if is_new { tab.click("New duel") }
  tab.click(if is_new { "Gently, please" } else { "Back to the duel" })
  expect is_real(tab)
  tab.click("Think ahead")
  wait(10s)
  expect prompt(tab) == "Trial: your turn"
  expect (tab.count(css(".square")), saved_log(tab).moves.size)
    == if is_new { (64, 0) } else { (16, 4) }
}

test "a fold that was chosen in a trial isn't left waiting on the real sheet" {
  tab = open_trial(4, 4)
  tab.click("Fold 1 row from the top")
  expect tab.is_visible("Fold it!")
  tab.click("Back to the duel")
  expect not tab.is_visible("Fold it!")
}

test "there's no thinking ahead while a real flap is in the air, or on her turn" {
  tab = open_script(4)
  tab.double_click("Fold 1 row from the top")
  expect tab.is_disabled("Think ahead")
  wait(1s)
  expect prompt(tab) == "She’s thinking…" and tab.is_disabled("Think ahead")
}
