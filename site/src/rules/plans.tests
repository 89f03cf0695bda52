import ./duels { midway, random_duel }
import ./game { Outlook }
import ./grid { Edge }
import ./seat { Order }
import ./trial { Trial }

test "a tile lines up a recipe just when some fold would then make it with that tile" (
  seed: u32,
  recipe: Recipe,
) {
  for turn in random_duel(seed).spectacle.turns {
    :lay(filling, square) = turn.move else continue
    var after = copy turn.before
    after.play(turn.move, :top)
    is_made = after.sheet.grid.folds().any(
      fold => after.sheet.touches(fold)
        .any(touch => makes(touch, recipe) and (touch.from == square or touch.onto == square))
    )
    expect lines_up(turn.before.sheet, filling, square, recipe) == is_made
  }
}

fn tie_breaker(fold: Fold) -> (Int, Int) {
  ([Edge.top, :right, :bottom, :left].find(fold.edge) else panic("no such edge"), fold.depth)
}

// A slow model, which plays every trial of a fold, a skip and a fold.
fn best_by_trial(outlook: Outlook, order: Order) -> FoldPair? {
  var tried = Trial(outlook), found = List<(Int, FoldPair)>()
  for first in outlook.spectacle.board.legal_folds() {
    tried.play(:fold(first))
    if tried.now.seat.filled.has(order) { return none }
    if tried.can_skip() {
      tried.skip()
      seconds = tried.board().legal_folds()
      for second in seconds {
        tried.play(:fold(second))
        if tried.now.seat.filled.has(order) {
          found.push((tried.board().sheet.grid.area(), FoldPair { first, second }))
        }

        tried.step_back()
      }

      tried.step_back()
    }

    tried.step_back()
  }

  found.sort_by(((area, pair)) => (-area, tie_breaker(pair.first), tie_breaker(pair.second)))
  found.first().map(((_, pair)) => pair)
}

test "two folds are offered just when a trial of them would fill the order, and are the best two" (
  seed: u32,
  rounds: u8,
) {
  outlook = midway(seed, rounds).0.outlook(:guest)
  order = outlook.seat.hand.get(seed % 3) else return
  expect two_folds_making(outlook.spectacle.board, order.recipe) == best_by_trial(outlook, order)
}
