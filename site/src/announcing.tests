// What a screen reader is told of a preview.
import test_tabs { BrowserTab, becomes_true, css }
import ./rules/duels { feast }
import ./rules/notation { written }
import ./visit { make_moves, open_duel, open_script, previewed, prompt }
import ./words

with test_tabs

const live_regions = "[aria-live], [role=status], [role=alert], [role=log]"

fn regions(tab: BrowserTab) -> Int { tab.count(css(live_regions)) }

// What each live region that tells of a preview says.
fn announced(tab: BrowserTab) -> List<Text> {
  tab.texts(css(live_regions)).filter(text => text.contains("Folding ") or text.contains("Leaves "))
}

test "your first preview is announced by a region that was already there" {
  tab = open_script(6)
  before = regions(tab)
  tab.press("right")
  expect regions(tab) == before
  [text] = announced(tab) else panic("it wasn't announced just once")
  expect text.starts_with(
    "Folding 1 column from the left. "
      + "This is the last fold! Your dishes would pay 12 coins. You would win the crown."
  )
}

test "her preview is announced by a region that was there while she thought" {
  tab = open_duel(written("top 4, right 5, bottom 3, top 2, bottom 1"))
  expect prompt(tab) == "She’s thinking…" and announced(tab).is_empty()
  before = regions(tab)
  expect becomes_true(3s, () => prompt(tab) == "She’s about to fold")
  expect regions(tab) == before
  [text] = announced(tab) else panic("it wasn't announced just once")
  expect text.starts_with(previewed(tab)[0])
  expect text.contains("She would keep the crown.")
}

test "a preview is announced in just these words, in the duel and in a trial" {
  tab = open_duel(written("chili on D5, banana on F1"))
  tab.click("Fold 4 columns from the left")
  expect announced(tab) == [
    "Folding 4 columns from the left. chocolate onto banana: She may hold Midnight Dhow. "
      + "chili onto banana: Your Monsoon, for 8! Leaves 4 × 8.",
  ]

  tab.click("Think ahead")
  make_moves(tab, written("left 4, top 4"))
  tab.click("Fold 3 columns from the right")
  expect announced(tab) == [
    "Folding 3 columns from the right. onion onto chili: She may hold Kachumbari. "
      + "chili onto mince: She may hold Pili Pili Fire. "
      + "The maybe dish Midnight Dhow turns right way up. Overhangs by 2 columns. Leaves 3 × 4.",
  ]
}

// One region, of those that there were, has the fold's name and then each line of its preview.
fn expect_announced(tab: BrowserTab, regions_before: Int) {
  expect regions(tab) == regions_before
  [text] = announced(tab) else panic("it wasn't announced just once")
  expect text.starts_with(previewed(tab)[0]) and not text.contains("Fold it!")
  var rest = text
  for line in tab.texts(css(".fold-card :is(.fold-name, .outcome > p, .meeting p > *, .leaves)")) {
    rest = rest.cut_text(line).1 else panic("{line} wasn't announced in its turn")
  }

  expect tab.texts(css(".overhang")).all(line => text.contains(line))
}

test "every preview is announced in full, real or in a trial, and not again as it's made" {
  set_time_limit(3m)
  seed = each(0..3)
  turns = feast(seed).spectacle.turns
  made = (turns.size - each(1, 6, 20)) / 2 * 2
  tab = open_duel(turns[..made].map(turn => turn.move), seed: seed)
  if each(false, true) { tab.press("t") }
  before = regions(tab)
  expect announced(tab).is_empty()
  for fold in turns[made].before.legal_folds() {
    tab.press_in("Fold {words.fold_name(fold)}", "enter")
    expect_announced(tab, before)
  }

  said = announced(tab)
  tab.press("f")
  expect prompt(tab) == "Over it goes…" and announced(tab) == said
}

test "choosing the fold that's pointed at doesn't announce it again, but choosing it afresh does" {
  tab = open_script(2)
  before = regions(tab)
  tab.hover("Fold 4 columns from the left")
  expect_announced(tab, before)
  said = announced(tab)
  tab.click("Fold 4 columns from the left")
  expect announced(tab) == said
  tab.press("escape")
  expect announced(tab).is_empty()
  tab.click("Ready: show Monsoon")
  expect announced(tab) == said
}
