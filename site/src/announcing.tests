// What a screen reader is told of a preview.
import test_tabs { BrowserTab, becomes_true, css }
import ./visit { open_duel, open_script, prompt, written }

with test_tabs

const live_regions = "[aria-live], [role=status], [role=alert], [role=log]"

fn regions(tab: BrowserTab) -> Int { tab.count(css(live_regions)) }

// What each live region that tells of a preview says.
fn announced(tab: BrowserTab) -> List<Text> {
  tab.texts(css(live_regions)).filter(text => text.contains("Folding ") or text.contains("Leaves "))
}

test "your first preview is announced by a region that was already there" {
  tab = open_script(6)
  before = regions(tab)
  tab.press("right")
  expect regions(tab) == before
  [text] = announced(tab) else panic("it wasn't announced just once")
  expect text.starts_with(
    "Folding 1 column from the left. "
      + "This is the last fold! Your dishes would pay 12 coins. You would win the crown."
  )
}

test "her preview is announced by a region that was there while she thought" {
  tab = open_duel(written("top 4, right 5, bottom 3, top 2, bottom 1"))
  expect prompt(tab) == "She’s thinking…" and announced(tab).is_empty()
  before = regions(tab)
  expect becomes_true(3s, () => prompt(tab) == "She’s about to fold")
  expect regions(tab) == before
  [text] = announced(tab) else panic("it wasn't announced just once")
  expect text.starts_with(tab.texts(css(".fold-name"))[0])
  expect text.contains("She would keep the crown.")
}
