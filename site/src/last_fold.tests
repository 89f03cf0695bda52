// What a last fold's preview says of the ending.
import test_tabs { BrowserTab, becomes_true, css, wait }
import ./rules/duels { feast }
import ./rules/notation { written }
import ./rules/slice { CrossSection }
import ./visit { duel_shown, make_moves, open_duel, open_script, prompt, script }
import ./words

with test_tabs

// The card has to say just this, and a screen reader has to hear it too.
fn expect_ending(tab: BrowserTab, sentences: Str) {
  expect tab.texts(css(".last-fold")) == ["This is the last fold! {sentences}"]
  expect tab.has_text(css("[aria-live=polite]"), "This is the last fold! {sentences}")
}

fn expect_slicing(tab: BrowserTab, yours: Int, hers: Int) {
  expect becomes_true(5s, () => tab.is_visible("Skip to the crown"))
  tab.click("Skip to the crown")
  expect tab.texts(css(".takings")) == ["{yours} coins", "{hers} coins"]
}

test "looking at a winning last fold changes nothing, and making it wins" {
  tab = open_script(6)
  (before, saved) = (duel_shown(tab), tab.stored(:local, "duel"))
  tab.click("Fold 1 column from the left")
  expect_ending(tab, "Your dishes would pay 12 coins. You would win the crown.")
  wait(1m)
  expect prompt(tab) == "Your turn: lay or fold" and duel_shown(tab) == before
  expect tab.stored(:local, "duel") == saved and tab.stored(:local, "tally") is none
  tab.click("Fold it!")
  expect_slicing(tab, 12, 6)
}

test "a dish that the last fold turns back pays in full, by pointer or by key" {
  tab = open_script(6)
  if each(true, false) { tab.hover("Fold 1 row from the bottom") } else { tab.press("up") }
  expect tab.texts(css(".turning.good")).has("Your Monsoon turns right way up.")
  expect_ending(tab, "Your dishes would pay 16 coins. You would win the crown.")
}

test "a dish that the last fold serves is counted" {
  tab = open_duel(written("left 4, right 2, bottom 4, bottom 1"))
  tab.click("Fold 2 rows from the bottom")
  expect tab.has_text(css(".meeting.good"), "Your Spice Island, for 6!")
  expect_ending(tab, "Your dishes would pay 6 coins. You would win the crown.")
  tab.click("Fold it!")
  expect_slicing(tab, 6, 0)
}

test "a last fold that turns your dish over can lose" {
  tab = open_duel(written("top 4, right 5, bottom 2, bottom 1"))
  tab.click("Fold 2 columns from the right")
  expect tab.texts(css(".turning")).has("Your Spice Island turns upside down.")
  expect_ending(tab, "Your dishes would pay 3 coins. She would keep the crown.")
  tab.click("Fold it!")
  expect_slicing(tab, 3, 8)
}

test "a last fold can tie, and a fold that isn't the last says nothing of the ending" {
  tab = open_duel(written("bottom 6, bottom 3, right 4, top 1"))
  tab.click("Fold 1 row from the bottom")
  expect_ending(tab, "Your dishes would pay 0 coins. You would share the crown.")
  tab.click("Fold 3 columns from the right")
  expect tab.texts(css(".leaves")) == ["Leaves 3 × 2."]
  for words in ["last fold", "would pay", "crown"] {
    expect not tab.has_text(css(".fold-card"), words)
  }
}

test "her last fold's preview tells the guest's ending" {
  tab = open_duel(written("top 4, right 5, bottom 3, top 2, bottom 1"))
  expect becomes_true(3s, () => prompt(tab) == "She’s about to fold")
  expect_ending(tab, "Your dishes would pay 0 coins. She would keep the crown.")
}

test "a trial's last fold counts real and trial dishes, and crowns nobody" {
  tab = open_script(4)
  tab.click("Think ahead")
  make_moves(tab, script[4..6])
  tab.click("Fold 1 column from the left")
  expect_ending(tab, "Your dishes would pay at least 12 coins.")
}

test "a trial with no face-down card gives a last fold's pay exactly" {
  tab = open_script(6)
  tab.press("t")
  tab.click("Fold 1 row from the bottom")
  expect_ending(tab, "Your dishes would pay 16 coins.")
}

test "a trial says at least when a face-down order might be filled too" {
  set_time_limit(3m)
  (made, tried) = (written("left 6, right 4, top 3, bottom 3"), written("bottom 1, right 1"))
  tab = open_duel(made, seed: 1)
  tab.click("Think ahead")
  make_moves(tab, tried)
  expect tab.texts(css(".ticket b")) == ["Sambusa", "Forodhani Sweet", "Face down"]
  tab.click("Fold 1 row from the bottom")
  expect_ending(tab, "Your dishes would pay at least 6 coins.")
  tab.click("Fold it!")
  wait(1s)
  expect prompt(tab) == "Trial over: your dishes would pay at least 6"

  real = open_duel(made + tried, seed: 1)
  real.click("Fold 1 row from the bottom")
  expect real.has_text(css(".last-fold"), "Your dishes would pay 9 coins.")
}

test "a card that the last fold itself leaves face down is too late to be filled" {
  tab = open_duel(written("left 4, right 2, bottom 4, bottom 1"))
  tab.click("Think ahead")
  tab.click("Fold 2 rows from the bottom")
  expect_ending(tab, "Your dishes would pay 6 coins.")
  tab.click("Fold it!")
  wait(1s)
  expect tab.is_visible("Face down") and prompt(tab) == "Trial over: your dishes would pay 6"
}

// The figure that follows "would pay", and whether it's only said to be the least.
fn promise_in(tab: BrowserTab, selector: Str) -> (Int, Bool) {
  rest = tab.texts(css(selector))[0].cut_text("would pay ").1 else panic("no pay is promised")
  figure = (rest.strip_prefix("at least ") else rest).cut(' ').0
  (figure.to_int() else panic("{figure} isn't a figure"), rest.starts_with("at least "))
}

test "wherever a trial says what would be paid, the same moves made for real bear it out" {
  set_time_limit(3m)
  seed = each(0..6)
  game = feast(seed)
  moves = game.spectacle.turns.map(turn => turn.move)
  paid = slice.takings(CrossSection(game).findings, :guest)
  made = (moves.size - each(1, 9)) / 2 * 2
  tab = open_duel(moves[..made].list(), seed: seed)
  tab.click("Think ahead")
  make_moves(tab, moves[made..moves.size - 1])
  is_face_down = tab.is_visible("Face down")
  some(:fold(fold)) = moves.last() else panic("a duel ends with a fold")
  tab.click("Fold {words.fold_name(fold)}")
  previewed = promise_in(tab, ".last-fold")
  tab.click("Fold it!")
  wait(1s)
  for (coins, is_least) in [previewed, promise_in(tab, ".prompt"), promise_in(tab, ".ending")] {
    expect if is_least { coins <= paid } else { coins == paid }
    expect coins == previewed.0 and is_least == is_face_down
  }
}

test "the crown isn't named when that would give away her price" {
  // Her one dish ends the right way up, and may be worth 4, 6 or 8.
  tab = open_duel(written("left 4, right 3, bottom 4, top 2"))
  tab.click("Fold 1 row from the top")
  expect_ending(tab, "Your dishes would pay 6 coins. The crown would depend on her secrets.")
  tab.click("Fold it!")
  expect_slicing(tab, 6, 6)
}

test "a last fold reads the same whether or not she holds what it would make" {
  (arrow, hers) = each(("Fold 1 row from the top", 0), ("Fold 1 column from the right", 8))
  tab = open_duel(written("bottom 4, right 4, right 1, bottom 2"))
  tab.click(arrow)
  expect_ending(tab, "Your dishes would pay 0 coins. The crown would depend on her secrets.")
  tab.click("Fold it!")
  expect_slicing(tab, 0, hers)
}

test "the preview of her own last fold doesn't give her hand away" {
  tab = open_duel(written("left 2, right 2, bottom 4, left 2, bottom 1"))
  expect becomes_true(3s, () => prompt(tab) == "She’s about to fold")
  expect_ending(tab, "Your dishes would pay 0 coins. The crown would depend on her secrets.")
}

test "the crown is named when counting her draws settles it" {
  // One of her two dishes turns over. Two 4s would pay just 6, but she has held only one.
  tab = open_duel(written("top 4, right 5, left 4, bottom 2"))
  tab.click("Fold 1 row from the bottom")
  expect_ending(tab, "Your dishes would pay 6 coins. She would keep the crown.")
  tab.click("Fold it!")
  expect_slicing(tab, 6, 10)
}

test "the help says what a last fold's preview tells, in a duel and in a trial" {
  tab = open_script(0)
  tab.click("Help")
  expect tab.has_text(css("dialog"), "what your dishes would pay, and who would be crowned")
  tab.click(css("[role=tab]", text: "Think ahead"))
  expect tab.has_text(css("dialog"), "a trial crowns nobody")
}
