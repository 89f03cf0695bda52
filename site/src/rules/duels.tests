// Duels for tests to start from: staged by hand, or played out from a seed.
import random { Rng }
import ./board { Board, Move, is_too_small }
import ./drawn { flat_sheet }
import ./game { Game, assembled }
import ./grid { Edge, Fold }
import ./menu { Filling }
import ./seat { Order }
import ./stack { Tile }

// Sets up a duel on a flat sheet, with the guest to move and the oil along the top and then the
// bottom.
pub fn staged(rows: [Str], guest_hand: List<Order>, cook_hand: List<Order>) -> Game {
  supply: List<Tile> = [Tile { id: 0, filling: :egg }]
  board = Board { sheet: flat_sheet(rows), supply, mover: :guest, oil: :top, next_oil: :bottom }
  assembled(board, guest_hand, cook_hand, [Order { recipe: :eclipse, price: 4 }])
}

// Plays a duel to its end at random, laying about two tiles for each fold.
pub fn random_duel(seed: Int) -> Game {
  var game = Game(seed), rng = random.stream(seed, 1)
  while not game.spectacle.board.is_finished() {
    board = copy game.spectacle.board
    lay = Move.lay(
      Filling.all[rng.below(6)],
      board.sheet.grid.squares()[rng.below(board.sheet.grid.area())],
    )
    if rng.chance(0.9) and game.play(lay) { continue }
    fold = rng.choice(board.legal_folds()) else panic("there's no legal fold")
    expect game.play(:fold(fold))
  }

  game
}

// A duel in which both players work at all the orders, which may use up the deck.
pub fn feast(seed: Int) -> Game {
  var game = Game(seed), rng = random.stream(seed, 3)
  while not game.spectacle.board.is_finished() {
    wanted = game.guest.hand + game.cook.hand
    expect game.play(hungry_move(game.spectacle.board, wanted, edit rng))
  }

  game
}

// Folds one row or column if that fills an order. Otherwise it lays toward one, while tiles last.
fn hungry_move(board: Board, wanted: [Order], edit rng: Rng) -> Move {
  grid = board.sheet.grid
  var folds = board.legal_folds().filter(fold => fold.depth == 1)
  rng.shuffle(edit folds)
  fold = folds.max_by(it => wanted.count(order => order.is_met_by(board.sheet.touches(it))))
    else panic("there's no legal fold")
  if wanted.any(order => order.is_met_by(board.sheet.touches(fold))) { return :fold(fold) }

  var best = Move.fold(fold), best_score = 0
  for order in wanted {
    for edge in Edge.all {
      for from in grid.squares().filter(square => grid.distance(edge, square) == 0) {
        onto = grid.slide(from, edge, 1)
        (upper, lower) = (order.recipe.upper, order.recipe.lower)
        for (filling, square, mate, facing) in [
          (upper, from, lower, onto),
          (lower, onto, upper, from),
        ] {
          if not board.allows(:lay(filling, square)) { continue }
          score = 1 + rng.below(100) + 100 * Int(board.sheet.tiles(facing).last()?.filling == mate)
          if score > best_score { (best, best_score) = (Move.lay(filling, square), score) }
        }
      }
    }
  }

  best
}

pub type DuelKind = random | feast

pub fn finished_duel(seed: Int, kind: DuelKind) -> Game {
  match kind {
    :random => random_duel(seed)
    :feast => feast(seed)
  }
}

// A random duel on one of the guest's turns, and the moves that go on to finish it.
pub fn midway(seed: Int, rounds: u8) -> (Game, List<Move>) {
  moves = random_duel(seed).spectacle.turns.map(turn => turn.move)
  made = rounds % moves.size.ceil_div(2) * 2
  var game = Game(seed)
  for move in moves[..made] { expect game.play(move) }
  (game, moves[made..].list())
}

pub fn last_folds(board: Board) -> List<Fold> {
  board.legal_folds().filter(fold => is_too_small(board.sheet.grid.folded(fold)))
}

// The duel as it stood, on each turn when either player could have ended it.
pub fn endgames(seed: Int, kind: DuelKind) -> List<Game> {
  var game = Game(seed), found = List<Game>()
  for turn in finished_duel(seed, kind).spectacle.turns {
    if not last_folds(turn.before).is_empty() { found.push(game) }
    expect game.play(turn.move)
  }

  found
}
