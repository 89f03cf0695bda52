import test_tabs { BrowserTab, becomes_true, css, wait }
import ./rules/grid { Edge, Fold }
import ./rules/notation { written }
import ./visit { open_duel, open_script, previewed, prompt, saved_log, script }
import ./words

with test_tabs

fn touches(tab: BrowserTab) -> List<Text> { tab.texts(css(".meeting b")) }

test "the preview lists each touch, and the fold then makes those and no others" {
  tab = open_script(2)
  tab.click("Fold 4 columns from the left")
  expect touches(tab) == ["chocolate onto banana", "chili onto banana"]
  expect tab.texts(css(".meeting p span")) == ["She may hold Midnight Dhow", "Your Monsoon, for 8!"]
  expect tab.attribute(css(".met .risk .upper svg"), "data-filling") == "chocolate"
  expect tab.texts(css(".leaves")) == ["Leaves 4 × 8."]
  tab.click("Fold it!")
  wait(1s)
  expect tab.count(css(".square")) == 32
  expect tab.is_visible("B1: dough over chocolate on banana")
  expect tab.is_visible("A5: dough over chili on banana")
  expect tab.count(css(".square[aria-label*=' on ']")) == 2
  expect tab.attribute(css("[data-square=A5] .buried svg"), "data-filling") == "chili"
}

test "the preview marks the very square where each filling lands" {
  tab = open_script(2)
  tab.click("Fold 4 columns from the left")
  expect tab.attribute(css(".met .fills .upper svg"), "data-filling") == "chili"
  expect tab.attribute(css(".met .fills .lower svg"), "data-filling") == "banana"
  expect tab.count(css(".met")) == 2 and tab.count(css(".carried")) == 3
  for (selector, label) in [
    (".met:has(.fills)", "E5: banana"),
    (".carried:has([data-filling=egg])", "G6: dough"),
  ] {
    (mark, square) = (tab.bounding_box(css(selector)), tab.bounding_box(label))
    expect (mark.x - square.x).abs() < 1.0 and (mark.y - square.y).abs() < 1.0
  }
}

test "folding the same crease the other way reverses each touch" {
  tab = open_script(2)
  tab.click("Fold 4 columns from the right")
  expect touches(tab) == ["banana onto chocolate", "banana onto chili"]
}

test "the preview says when a touch is no recipe at all" {
  tab = open_duel(written("egg on D5, chocolate on F1"))
  tab.click("Fold 4 columns from the left")
  expect touches(tab) == ["chocolate onto chocolate", "egg onto banana"]
  expect tab.texts(css(".meeting p span")) == ["Fills no order", "Fills no order"]
  expect tab.count(css(".met")) == 2 and tab.count(css(".fills, .risk, .good")) == 0
}

test "the preview tells of dishes that will turn over, and of the last fold" {
  tab = open_script(4)
  tab.click("Fold 3 columns from the right")
  expect touches(tab) == ["onion onto chili", "chili onto mince"]
  expect tab.texts(css(".turning")) == ["Her Midnight Dhow turns right way up."]
  expect tab.attribute(css(".griddle [data-square=B4] .lowest svg"), "data-filling") == "chocolate"
  expect tab.attribute(css(".miniature [data-square=C4] .filling svg"), "data-filling")
    == "chocolate"
  tab.click("Fold 1 row from the top")
  expect tab.is_visible("No fillings will touch.")
  expect tab.texts(css(".turning")) == ["Your Monsoon turns upside down."]

  late = open_script(6)
  late.click("Fold 1 column from the left")
  expect late.texts(css(".leaves")) == ["Leaves 2 × 2."]
  expect late.texts(css(".last-fold strong")) == ["This is the last fold!"]
}

test "only a dish that turns in the guest's favor is marked as good news" {
  tab = open_duel(script[..3].list() + written("egg on A2"))
  tab.click("Fold 5 rows from the top")
  expect tab.texts(css(".turning.good")) == ["Her Midnight Dhow turns upside down."]
  expect tab.texts(css(".turning:not(.good)")) == ["Your Monsoon turns upside down."]
}

test "a thick square that lands on dough is marked by its highest filling" {
  tab = open_script(4)
  expect tab.is_visible("A1: dough over chili on banana")
  tab.click("Fold 1 row from the top")
  expect tab.count(css(".carried [data-filling=chili]")) == 1
  expect tab.count(css(".carried [data-filling=banana]")) == 0
}

test "hovering previews a fold, and leaving goes back to the chosen one" {
  tab = open_script(2)
  tab.click("Fold 4 columns from the left")
  tab.hover("Fold 2 rows from the bottom")
  expect previewed(tab) == ["Folding 2 rows from the bottom"]
  tab.hover(css("h1"))
  expect previewed(tab) == ["Folding 4 columns from the left"]
  tab.click("Cancel")
  expect tab.count(css(".marks")) == 0 and saved_log(tab).moves.size == 2
}

test "a second press on an arrow folds, and nothing can be done while the flap is in the air" {
  tab = open_script(2)
  tab.double_click("Fold 4 columns from the left")
  expect tab.count(css(".flying")) == 32
  expect tab.is_disabled("egg, 4 left") and tab.count(css(".arrow:enabled")) == 0
  wait(1s)
  expect saved_log(tab).moves == script[..3]
}

test "the oily edge can't be lifted" {
  tab = open_script(2)
  expect tab.count(css(".arrow.from-top:disabled")) == 7 and tab.count(css(".arrow:disabled")) == 7
}

test "the cook's fold is previewed before she makes it" {
  tab = open_script(5)
  expect becomes_true(3s, () => prompt(tab) == "She’s about to fold")
  named = previewed(tab)
  expect not tab.is_visible("Fold it!")
  wait(4s)
  :fold(fold) = saved_log(tab).moves[5] else panic("she didn't fold")
  expect named == ["Folding {words.fold_name(fold)}"]
}

fn expect_to_cover(tab: BrowserTab, selector: Str, first_square: Str, last_square: Str) {
  drawn = tab.bounding_box(css(selector))
  first = tab.bounding_box(css(".square[aria-label^={first_square}]"))
  last = tab.bounding_box(css(".square[aria-label^={last_square}]"))
  expect (drawn.x - first.x).abs() < 1.0 and (drawn.y - first.y).abs() < 1.0
  expect (drawn.x + drawn.width - last.x - last.width).abs() < 1.0
  expect (drawn.y + drawn.height - last.y - last.height).abs() < 1.0
}

test "on a sheet that isn't square, the flap, its landing, its arrow and the oil are all in place" {
  tab = open_duel(script[..3].list() + written("egg on A2"))
  expect_to_cover(tab, ".strip.spitting", "A1", "A8")
  expect_to_cover(tab, ".strip.simmering", "A8", "D8")

  tab.click("Fold 1 column from the right")
  expect_to_cover(tab, ".flap", "D1", "D8")
  expect_to_cover(tab, ".landing", "C1", "C8")

  tab.click("Fold 3 rows from the top")
  expect_to_cover(tab, ".flap", "A1", "D3")
  expect_to_cover(tab, ".landing", "A4", "D6")
  arrow = tab.bounding_box("Fold 3 rows from the top")
  expect (arrow.y + arrow.height / 2.0 - tab.bounding_box("A4: dough").y).abs() < 1.0
}

test "each column has its letter and each row its number" {
  tab = open_duel(script[..3].list() + written("egg on A2"))
  expect tab.texts(css(".letters span")).join("") == "ABCD"
  expect tab.texts(css(".numbers span")).join("") == "12345678"
  square = tab.bounding_box(css(".square[aria-label^=D7]"))
  expect (tab.bounding_box(css(".letters span", text: "D")).x - square.x).abs() < 1.0
  expect (tab.bounding_box(css(".numbers span", text: "7")).y - square.y).abs() < 1.0
}

test "an overhang's preview ends with the sheet, and says how much lies beyond" {
  set_time_limit(3m)
  tab = open_script(4)
  tab.click("Fold 2 columns from the right")
  expect tab.count(css(".overhang")) == 0
  tab.click("Fold 3 columns from the right")
  expect tab.texts(css(".overhang")) == ["Overhangs by 2 columns"]
  expect_to_cover(tab, ".landing", "A1", "A4")

  // The banana comes down on A4, and the egg beyond the edge.
  expect tab.attribute(css(".carried svg"), "data-filling") == "banana"
}

test "nothing in a preview crosses the griddle's frame, whichever edge overhangs" {
  set_time_limit(3m)
  tab = open_script(0)
  tab.resize(each(360, 1280), 800)

  // This leaves the whole sheet with no oil.
  for label in ["Think ahead", "egg, 4 left", "A1: dough", "Skip her turn"] { tab.click(label) }
  for edge in Edge.all {
    tab.click("Fold {words.fold_name(Fold { edge, depth: 7 })}")
    expect tab.has_text(css(".overhang"), "Overhangs by 6 ")
    frame = tab.bounding_box(css(".griddle"))
    for selector in [".landing", ".overhang", ".overhang b"] {
      drawn = tab.bounding_box(css(selector))
      expect frame.x < drawn.x and drawn.x + drawn.width < frame.x + frame.width
      expect frame.y < drawn.y and drawn.y + drawn.height < frame.y + frame.height
    }
  }
}

test "each filling on the flap is drawn again above the hatching" {
  tab = open_script(4)
  tab.click("Fold 1 row from the top")
  expect tab.count(css(".flap ~ .lifted")) == 2
  for selector in [
    ".buried [data-filling=chili]",
    ".lowest [data-filling=banana]",
    ".buried [data-filling=onion]",
  ] {
    expect tab.count(css(".lifted {selector}")) == 1
  }

  expect_to_cover(tab, ".lifted:has([data-filling=onion])", "B1", "B1")
}
