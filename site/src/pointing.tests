// Which fold is on show when the mouse is used along with the keys, buttons and drags.
import random { Rng }
import test_tabs { BoundingBox, BrowserTab, css, wait }
import ./rules/board { Move }
import ./rules/notation { written }
import ./visit { make_moves, open_duel, previewed, prompt, saved_log }

with test_tabs

fn open_on_laptop(moves: List<Move> = []) -> BrowserTab {
  tab = open_duel(moves)
  tab.resize(1366, 768)
  tab
}

// The browser takes a moment to notice what has turned up under the mouse.
fn expect_chosen(tab: BrowserTab, name: Str) {
  wait(200ms)
  expect previewed(tab) == ["Folding {name}"] and tab.is_visible("Fold it!")
}

test "a fold that's only pointed at is previewed without Fold it!, and F makes it" {
  tab = open_duel()
  tab.hover("Fold 2 rows from the top")
  expect previewed(tab) == ["Folding 2 rows from the top"]
  expect tab.is_visible("Click the arrow to choose it.") and not tab.is_visible("Fold it!")
  tab.press("f")
  expect saved_log(tab).moves == written("top 2")
}

test "a tile is held or a fold is on show, but never both" {
  tab = open_duel()
  tab.click("egg, 4 left")
  tab.hover("Fold 2 rows from the top")
  expect previewed(tab).is_empty() and prompt(tab) == "Lay the egg"
  tab.click("Fold 2 rows from the top")
  expect_chosen(tab, "2 rows from the top")
  expect prompt(tab) == "Your turn: lay or fold"
  tab.press("1")
  expect previewed(tab).is_empty() and prompt(tab) == "Lay the egg"
  expect saved_log(tab).moves.is_empty()
}

test "Play my first move previews the fold that was tried, wherever the mouse was left" {
  set_time_limit(3m)
  tab = open_on_laptop(written("left 4, right 2, bottom 4, bottom 1"))
  tab.point_at("Fold 1 row from the top", 25.0, 25.0)
  for key in ["t", "up", "up", "f"] { tab.press(key) }
  wait(1s)
  tab.press("p")
  expect_chosen(tab, "2 rows from the bottom")
  tab.press("f")
  wait(1s)
  tab.click("Skip to the crown")
  expect tab.texts(css(".takings")) == ["6 coins", "0 coins"]
  tab.click("New duel")
  expect tab.is_visible("You have won 1, lost 0 and tied 0.")
}

test "a real arrow that takes the place of a scratch one isn't previewed" {
  set_time_limit(3m)
  tab = open_on_laptop()
  tab.press("t")
  make_moves(tab, written("top 2"))
  tab.point_at("Fold 2 rows from the top", 25.0, 25.0)
  tab.press("p")
  expect_chosen(tab, "2 rows from the top")
  tab.press("f")
  expect saved_log(tab).moves == written("top 2")
}

test "a drag that's let go over an arrow keeps its own fold, until the mouse moves onto another" {
  set_time_limit(3m)
  tab = open_on_laptop()
  tab.hover("A4: dough")
  tab.pointer_down()
  tab.point_at("Fold 4 rows from the bottom", 10.0, 10.0)
  tab.pointer_up()
  expect_chosen(tab, "4 columns from the left")
  tab.point_at("Fold 4 rows from the bottom", 12.0, 10.0)
  expect_chosen(tab, "4 columns from the left")
  tab.hover("Fold 3 rows from the bottom")
  expect previewed(tab) == ["Folding 3 rows from the bottom"]
  tab.hover(css("h1"))
  expect_chosen(tab, "4 columns from the left")
  tab.press("f")
  expect saved_log(tab).moves == written("left 4")
}

test "an arrow that the page loads under the mouse doesn't displace a chosen fold" {
  set_time_limit(3m)
  tab = open_on_laptop()
  tab.point_at("Fold 2 rows from the top", 10.0, 10.0)
  tab.reload()
  tab.press("right")
  for x in [12.0, 14.0] {
    tab.point_at("Fold 2 rows from the top", x, 10.0)
    expect_chosen(tab, "1 column from the left")
  }

  tab.click("Fold 2 rows from the top")
  expect_chosen(tab, "2 rows from the top")
}

test "a mouse that creeps from one arrow to the next previews each, even in a small window" {
  set_time_limit(3m)
  tab = open_duel()
  tab.resize(360, 640)
  tab.hover("Fold 7 columns from the left")
  for depth in reverse 2..7 {
    name = "{depth} columns from the left"
    box = tab.bounding_box("Fold {name}")
    for step in 0..6 {
      tab.point_at(css(".page"), (box.x + box.width).floor() + 2.0 - F64(step), box.y + 10.0)
    }

    expect previewed(tab) == ["Folding {name}"]
  }
}

// A point, in pixels from the griddle's top left corner.
type Point = (F64, F64)

fn middle_of(tab: BrowserTab, box: BoundingBox) -> Point {
  griddle = tab.bounding_box(css(".griddle"))
  (box.x + box.width / 2.0 - griddle.x, box.y + box.height / 2.0 - griddle.y)
}

fn any_of(tab: BrowserTab, selector: Str, edit rng: Rng) -> Point {
  boxes = tab.bounding_boxes(css(selector))
  middle_of(tab, boxes[rng.below(boxes.size)])
}

// The selector of the arrow that's at this point, if one is.
fn arrow_at(tab: BrowserTab, point: Point) -> Text? {
  griddle = tab.bounding_box(css(".griddle"))
  (x, y) = (griddle.x + point.0, griddle.y + point.1)
  index = try tab.bounding_boxes(css(".arrow"))
    .find_where(box => box.x <= x < box.x + box.width and box.y <= y < box.y + box.height)
  ".arrow:nth-child({index + 1})"
}

// What a preview would call the fold of the arrow that matches, or nothing if none does.
fn fold_of(tab: BrowserTab, selector: Str) -> List<Text> {
  if tab.count(css(selector)) == 0 { return [] }
  [tab.name_of(css(selector)).replace("Fold ", "Folding ")]
}

fn chosen(tab: BrowserTab) -> List<Text> { fold_of(tab, ".arrow[aria-pressed=true]") }

// The mouse takes the preview to an arrow by moving onto it, and gives it back by leaving.
fn move_mouse(tab: BrowserTab, edit mouse: Point, to: Point) {
  (left, reached) = (arrow_at(tab, mouse), arrow_at(tab, to))
  (was_shown, was_chosen) = (previewed(tab), chosen(tab))
  tab.point_at(css(".griddle"), to.0, to.1)
  mouse = to
  pointed = if reached is some(arrow) { fold_of(tab, "{arrow}:enabled") } else { [] }
  expect chosen(tab) == was_chosen
  expect previewed(tab)
    == if reached == left { was_shown } else if pointed.is_empty() { was_chosen } else { pointed }
}

// Uses the keys, a button or a drag. It makes no real move, so it stays the guest's turn.
fn act(tab: BrowserTab, edit mouse: Point, edit rng: Rng) {
  match rng.below(6) {
    0 => tab.press(["left", "right", "up", "down"][rng.below(4)])
    1 => tab.press(["p", "p", "z", "b", "escape"][rng.below(5)])
    2 | 3 => for key in ["t", ["left", "up"][rng.below(2)], "up", "f"] { tab.press(key) }
    4 => if tab.is_visible("Two folds: show Spice Island") {
      tab.press_in("Two folds: show Spice Island", "enter")
    }
    else => {
      move_mouse(tab, edit mouse, any_of(tab, ".square", edit rng))
      tab.pointer_down()
      mouse = any_of(tab, ".arrow", edit rng)
      tab.point_at(css(".griddle"), mouse.0, mouse.1)
      tab.pointer_up()
    }
  }
}

test "whatever is done, only moving the mouse onto an arrow shows a fold that wasn't chosen" {
  set_time_limit(3m)
  var rng = random.new(each(0..6))
  tab = open_on_laptop()
  var mouse = (20.0, 20.0)
  tab.point_at(css(".griddle"), mouse.0, mouse.1)
  for _ in 0..15 {
    if rng.below(3) > 0 { move_mouse(tab, edit mouse, any_of(tab, ".arrow", edit rng)) }
    (was_shown, was_chosen) = (previewed(tab), chosen(tab))
    act(tab, edit mouse, edit rng)
    wait(1s)

    // A key that does nothing leaves the preview as it was.
    is_as_it_was = chosen(tab) == was_chosen and previewed(tab) == was_shown
    expect previewed(tab) == chosen(tab) or is_as_it_was
    move_mouse(tab, edit mouse, (mouse.0 + 2.0, mouse.1))
    expect tab.is_visible("Fold it!")
      == (not chosen(tab).is_empty() and previewed(tab) == chosen(tab))
  }
}
