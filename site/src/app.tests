import test_tabs { css, open_tab, wait }
import ./rules/board { Move }
import ./rules/drawn { at }
import ./rules/notation { written }
import ./visit { open_duel, open_script, prompt, saved_log }

with test_tabs

test "the duel opens on a full sheet, with one of each filling" {
  tab = open_tab("/")
  expect tab.count(css(".griddle .piece")) == 64
  for name in ["egg", "mince", "onion", "chili", "banana", "chocolate"] {
    expect tab.count(css(".griddle [data-filling={name}]")) == 1
  }
}

test "the guest lays a tile, the oil moves as foretold, and the cook replies" {
  tab = open_duel()
  expect tab.texts(css(".forecast span")) == ["Oil: right", "Next turn: left"]
  tab.click("chili, 4 left")
  expect prompt(tab) == "Lay the chili"
  tab.click("D5: dough")
  expect tab.is_visible("D5: chili") and tab.is_disabled("chili, 3 left")
  expect prompt(tab) == "She’s thinking…"
  expect tab.attribute(css(".strip.spitting"), "data-edge") == "left"
  expect tab.attribute(css(".strip.simmering"), "data-edge") == "top"
  wait(6s)
  expect prompt(tab) == "Your turn: lay or fold" and saved_log(tab).moves.size == 2
}

test "a tile can't go in the oil or on another tile, and can be put back" {
  tab = open_duel()
  tab.click("egg, 4 left")
  tab.click("H3: dough")
  expect tab.is_visible("Too hot! The right edge is spitting oil.")
  tab.click("E5: banana")
  expect tab.is_visible("A tile has to go on dough.")
  expect prompt(tab) == "Lay the egg"
  tab.click("egg, 4 left")
  tab.click("A1: dough")
  expect tab.is_visible("Pick a filling first, or drag the dough to fold it.")
  expect prompt(tab) == "Your turn: lay or fold" and saved_log(tab).moves.is_empty()
}

test "a reload while she's thinking keeps the duel, and she moves just once" {
  tab = open_duel()
  tab.click("egg, 4 left")
  tab.click("A1: dough")
  tab.reload()
  expect tab.is_visible("A1: egg")
  wait(30s)
  expect saved_log(tab).moves.size == 2
}

test "a damaged save is followed while it's legal, or else replaced" {
  off_the_sheet = Move.lay(:egg, at(99, -4))
  tab = open_duel(written("egg on B2, egg on B3") + [off_the_sheet])
  expect tab.is_visible("egg, 2 left") and prompt(tab) == "Your turn: lay or fold"
  tab.store(:local, "duel", "burnt")
  tab.reload()
  expect tab.is_visible("egg, 4 left")
}

test "the help has the rules, every recipe and the keys, and its arrow keys don't fold" {
  tab = open_duel()
  tab.click("Help")
  expect tab.has_text(css("dialog"), "At 4 squares or fewer")
  tab.click("Recipes")
  recipes = tab.texts(css(".recipes li"))
  expect recipes.size == 18 and recipes[0] == "Zanzibar Classic egg onto mince"
  tab.press("right")
  expect tab.is_visible("Make the previewed fold")
  tab.click("Close")
  expect tab.is_visible("How to cook")
}

test "the band can play through the last fold and the ceremony" {
  set_time_limit(3m)
  tab = open_script(6)
  tab.click("Sound")
  tab.double_click("Fold 1 column from the left")
  wait(30s)
  expect tab.is_visible("Long may you reign")
}

test "the sound stays off once it has been turned off" {
  tab = open_tab("/")
  expect tab.attribute("Sound", "aria-pressed") == "true"
  tab.click("Sound")
  tab.reload()
  expect tab.attribute("Sound", "aria-pressed") == "false"
}

test "on a phone everything fits, and a fold takes two taps" {
  set_time_limit(3m)
  tab = open_script(2)
  tab.resize(360, 740)
  tab.tap("Fold 4 columns from the left")
  expect not tab.overflows_horizontally(css("html"))
  button = tab.bounding_box("Fold it!")
  expect button.y + button.height <= 740.0
  tab.tap("Fold it!")
  wait(1s)
  expect saved_log(tab).moves.size == 3

  ending = open_script(7)
  ending.resize(360, 740)
  ending.click("Skip to the crown")
  expect not ending.overflows_horizontally(css("html"))
}

test "clicking and reloading at random never breaks the page" {
  set_time_limit(3m)
  tab = open_script(each(0, 4, 7))
  expect tab.run_random_steps(40) succeeds
}
