import test_tabs { BrowserTab, css, wait }
import ./rules/notation { written }
import ./visit { make_moves, open_duel, open_script, previewed, script }

with test_tabs

test "the tickets show the guest's orders, and nothing shows the cook's" {
  tab = open_script(0)
  expect tab.texts(css(".ticket b")) == ["Monsoon", "Spice Island", "Cocoa Custard"]
  expect tab.texts(css(".ticket p span"))
    == ["chili onto banana", "chili onto chocolate", "egg onto chocolate"]
  expect tab.texts(css(".ticket .price")) == ["8 coins", "6 coins", "4 coins"]
  expect tab.attribute(css(".ticket:first-child .recipe > :first-child"), "data-filling") == "chili"
  expect tab.is_visible("No dishes yet.")
  for title in ["Hidden Sun", "Midnight Dhow", "Sambusa"] {
    expect not tab.screen().contains(title)
  }
}

test "holding a filling marks the squares that would line up an order" {
  tab = open_script(0)
  tab.click("egg, 4 left")

  // These are an odd distance from the chocolate on C1. So is H1, but it's in the oil.
  for name in ["B1", "D1", "F1", "C2", "C4", "C6", "C8"] {
    expect tab.count(css(".promising[aria-label^={name}]")) == 1
  }

  expect tab.count(css(".promising")) == 7
}

test "an order that's one fold away offers that fold" {
  tab = open_script(2)
  expect tab.texts(css(".ready b")) == ["Monsoon"]
  expect tab.attribute(css(".just-laid"), "aria-label") == "F1: banana"
  tab.click("Ready: show Monsoon")
  expect previewed(tab) == ["Folding 4 columns from the left"]
}

test "an order isn't ready while its fold is in the oil" {
  tab = open_duel(script[..2].list() + written("onion on G3, onion on G4"))
  expect tab.is_disabled("Fold 4 columns from the left") and tab.is_enabled("onion, 2 left")
  expect tab.count(css(".ready")) == 0
}

test "served dishes are listed and flagged, and only the guest's show a price" {
  tab = open_script(6)
  expect tab.texts(css(".dish"))
    == ["Monsoon yours, upside down 4", "Midnight Dhow hers ?", "Pili Pili Fire yours 8"]
  expect tab.texts(css(".ticket b")) == ["Spice Island", "Cocoa Custard", "Morning Ferry"]
  expect tab.count(css(".flags .flag")) == 3 and not tab.is_visible("How to cook")
  expect tab.count(css("[data-flags=C2] .owned-by-guest.overturned")) == 1
  expect tab.count(css("[data-flags=C2] .owned-by-cook:not(.overturned)")) == 1
  expect tab.count(css("[data-flags=C1] .owned-by-guest:not(.overturned)")) == 1
}

test "resting on a thick square lists its fillings from the top down" {
  tab = open_script(4)
  tab.hover("B4: dough over banana on chocolate")
  wait(1s)
  expect tab.texts(css("[role=tooltip]")) == ["B4: dough over banana on chocolate"]
}

fn tooltips(tab: BrowserTab) -> List<Text> {
  wait(1s)
  tab.texts(css("[role=tooltip]"))
}

test "pointing at a green + names every order that it lines up, in a duel or a trial" {
  tab = open_script(0)
  if each(false, true) { tab.click("Think ahead") }
  tab.click("chili, 4 left")
  tab.hover("D5: dough")
  expect tooltips(tab) == ["Lines up Monsoon"]
  tab.hover("A1: dough")
  expect tooltips(tab).is_empty()
  tab.click("chocolate, 4 left")
  tab.hover("C6: dough")
  expect tooltips(tab) == ["Lines up Spice Island and Cocoa Custard"]
}

test "the focused green + names its orders, and follows the filling that's held" {
  tab = open_script(0)
  tab.press("4")
  tab.press("down")
  expect tooltips(tab) == ["Lines up Monsoon"]
  tab.press("3")
  expect tooltips(tab).is_empty()
  tab.press("4")
  expect tooltips(tab) == ["Lines up Monsoon"]
}

test "a square in the oil names no order, and a green + on a thick one gives its layers too" {
  tab = open_script(4)
  tab.click("chocolate, 4 left")
  tab.hover("A1: dough over chili on banana")
  expect tooltips(tab) == ["A1: dough over chili on banana"]
  tab.click("chili, 3 left")
  tab.hover("D3: dough")
  expect tooltips(tab) == ["Lines up Pili Pili Fire"]
  tab.hover("A4: dough")
  expect tooltips(tab).is_empty()

  tab.click("Think ahead")
  make_moves(tab, written("egg on D1"))
  tab.click("chocolate, 4 left")
  tab.hover("A1: dough over chili on banana")
  expect tooltips(tab) == ["A1: dough over chili on banana. Lines up Cocoa Custard"]
}
