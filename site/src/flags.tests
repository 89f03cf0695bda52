// Where the dishes' flags are drawn.
import test_tabs { BoundingBox, BrowserTab, css }
import ./rules/duels { feast }
import ./rules/game { Game }
import ./rules/notation { written }
import ./rules/preview
import ./visit { are_apart, open_duel, screens }
import ./words

with test_tabs

fn is_within(inner: BoundingBox, outer: BoundingBox) -> Bool {
  outer.x <= inner.x
    and inner.x + inner.width <= outer.x + outer.width
    and outer.y <= inner.y
    and inner.y + inner.height <= outer.y + outer.height
}

// How many flags lie wholly inside this square, going by where they're drawn.
fn flags_on(tab: BrowserTab, name: Str) -> Int {
  square = tab.bounding_box(css(".square[aria-label^={name}]"))
  tab.bounding_boxes(css(".flags .flag")).count(flag => is_within(flag, square))
}

test "on a phone, three dishes on one square are all flagged on it" {
  set_time_limit(3m)
  (width, height) = each((390, 800), (360, 640))
  moves = written("chili on H3, right 1, chocolate on F3, right 1, egg on E3, right 1")
  tab = open_duel(moves, seed: 28)
  tab.resize(width, height)
  expect flags_on(tab, "E3") == 3 and tab.count(css(".flags .flag")) == 3
}

test "on a phone, five flags don't spill onto the squares below" {
  set_time_limit(3m)
  (width, height) = each((390, 800), (360, 640))
  moves = written(
    "egg on B3, left 1, chili on B3, chili on G3, right 1, left 1, banana on A6, left 1, "
      + "chocolate on B3, left 1, chocolate on B3, left 1, banana on B5, right 1"
  )
  tab = open_duel(moves, seed: 44)
  tab.resize(width, height)
  expect ["A3", "A4", "A5", "A6"].map(name => flags_on(tab, name)) == [5, 0, 1, 1]
}

// The guest's turn on which a crowded duel has the most dishes on one square.
fn most_crowded(seed: Int) -> Game {
  var game = Game(seed), turns = List<Game>()
  for turn in feast(seed).spectacle.turns {
    if turn.before.mover == :guest { turns.push(game) }
    expect game.play(turn.move)
  }

  turns.max_by(it => {
    placed = preview.placed_dishes(it.spectacle)
    placed.map(one => placed.count(other => other.square == one.square)).max() else 0
  }) else panic("no turn")
}

test "on any screen, each dish has a flag wholly inside its square, and none covers another" {
  set_time_limit(3m)
  seed = each(0..8)
  spectacle = most_crowded(seed).spectacle
  placed = preview.placed_dishes(spectacle)
  tab = open_duel(spectacle.turns.map(turn => turn.move), seed: seed)
  for (width, height) in screens {
    tab.resize(width, height)
    flags = tab.bounding_boxes(css(".flags .flag"))
    expect flags.size == placed.size
    for square in Set.of(placed.map(dish => dish.square)) {
      expect flags_on(tab, words.square_name(square)) == placed.count(dish => dish.square == square)
    }

    for index, flag in flags {
      expect flags[..index].all(other => are_apart(flag, other))
      expect flag.width >= 6.0 and (flag.width - flag.height).abs() < 0.1
    }
  }
}
