import random { Rng }
import ./board { Board, Move, Player, is_too_small }
import ./game { Game, random_duel, touches_of }
import ./grid { Edge }
import ./seat { Order, Seat }
import ./slice { CrossSection }

// A duel in which both players work at all the orders, which may use up the deck.
pub fn feast(seed: Int) -> Game {
  var game = Game(seed), rng = random.stream(seed, 3)
  while not game.spectacle.board.is_finished() {
    wanted = game.guest.hand + game.cook.hand
    expect game.play(hungry_move(game.spectacle.board, wanted, edit rng))
  }

  game
}

// Folds one row or column if that fills an order. Otherwise it lays toward one, while tiles last.
fn hungry_move(board: Board, wanted: [Order], edit rng: Rng) -> Move {
  grid = board.sheet.grid
  var folds = board.legal_folds().filter(fold => fold.depth == 1)
  rng.shuffle(edit folds)
  fold = folds.max_by(it => wanted.count(order => order.is_met_by(board.sheet.touches(it))))
    else panic("there's no legal fold")
  if wanted.any(order => order.is_met_by(board.sheet.touches(fold))) { return :fold(fold) }

  var best = Move.fold(fold), best_score = 0
  for order in wanted {
    for edge in Edge.all {
      for from in grid.squares().filter(square => grid.distance(edge, square) == 0) {
        onto = grid.slide(from, edge, 1)
        (upper, lower) = (order.recipe.upper, order.recipe.lower)
        for (filling, square, mate, facing) in [
          (upper, from, lower, onto),
          (lower, onto, upper, from),
        ] {
          if not board.allows(:lay(filling, square)) { continue }
          score = 1 + rng.below(100) + 100 * Int(board.sheet.tiles(facing).last()?.filling == mate)
          if score > best_score { (best, best_score) = (Move.lay(filling, square), score) }
        }
      }
    }
  }

  best
}

pub fn last_folds(board: Board) -> List<Fold> {
  board.legal_folds().filter(fold => is_too_small(board.sheet.grid.folded(fold)))
}

// The duel as it stood, on each turn when either player could have ended it.
pub fn endgames(seed: Int, is_feast: Bool) -> List<Game> {
  finished = if is_feast { feast(seed) } else { random_duel(seed) }
  var game = Game(seed), found = List<Game>()
  for turn in finished.spectacle.turns {
    if not last_folds(turn.before).is_empty() { found.push(game) }
    expect game.play(turn.move)
  }

  found
}

fn sliced_after(take game: Game, fold: Fold) -> CrossSection {
  expect game.play(:fold(fold))
  CrossSection(game)
}

test "the slicing bears out what a last fold's preview says" (seed: u32, is_feast: Bool) {
  for game in endgames(seed, is_feast) {
    for fold in last_folds(game.spectacle.board) {
      section = sliced_after(game, fold)
      expect takings(game.outlook(:guest), fold) == slice.takings(section.findings, :guest)
      expect section.winner() == match crown(game.outlook(:guest), fold) else continue {
        :won => some(Player.guest)
        :kept => some(Player.cook)
        :shared => none
      }
    }
  }
}

// A slow model, which deals her every order that the guest hasn't seen, at each of her draws. It
// keeps the seats that would have been served just what she was.
fn possible_seats(seed: Int, game: Game) -> List<Seat> {
  var replayed = Game(seed)
  var seats = dealt([Seat {}], replayed.cook.hand, game.guest)
  for turn in game.spectacle.turns {
    held = copy replayed.cook.hand
    expect replayed.play(turn.move)
    touches = touches_of(turn.before, turn.move)
    if touches.is_empty() { continue }
    for edit seat in seats { seat.fill(touches) }
    seats.retain(seat => recipes_of(seat.filled) == recipes_of(replayed.cook.filled))
    seats = dealt(seats, replayed.cook.hand.filter(order => not held.has(order)), game.guest)
  }

  seats
}

fn recipes_of(orders: [Order]) -> Set<Recipe> { Set.of(orders.map(order => order.recipe)) }

// Only the prices of her real draws are used, since a guest who counts knows those.
fn dealt(seats: [Seat], drawn: [Order], guest: Seat) -> List<Seat> {
  var grown = seats.list()
  for real in drawn {
    grown = grown.flat_map(
      seat => Recipe.all
        .filter(recipe => seat.price_of(recipe) is none and guest.price_of(recipe) is none)
        .map(recipe => Seat { ..seat, hand: seat.hand + [Order { recipe, price: real.price }] })
    )
  }

  grown
}

test "the crown is named just when every deal that fits would end the same way" {
  set_time_limit(3m)
  seed = each(0..8)
  for game in endgames(seed, each(false, true)) {
    (outlook, seats) = (game.outlook(:guest), possible_seats(seed, game))
    for fold in last_folds(game.spectacle.board) {
      findings = sliced_after(game, fold).findings
      halved = findings.filter(it => not it.is_upright).map(it => it.dish.recipe)
      touches = game.spectacle.board.sheet.touches(fold)
      var totals = Set<Int>()
      for seat in seats {
        filled = seat.filled + seat.hand.filter(order => order.is_met_by(touches))
        totals.add(filled.sum(it => if halved.has(it.recipe) { it.price / 2 } else { it.price }))
      }

      expect Set.of(reckoning.cooks_takings(outlook, fold, halved)) == totals
      yours = slice.takings(findings, :guest)
      expect (crown(outlook, fold) == :won) == totals.all(hers => yours > hers)
      expect (crown(outlook, fold) == :kept) == totals.all(hers => yours < hers)
      expect (crown(outlook, fold) == :shared) == totals.all(hers => yours == hers)
    }
  }
}

test "whichever last fold she has to choose from, its preview says that she keeps the crown" {
  var game = Game(5)
  for (edge, depth) in [(Edge.top, 4), (:right, 5), (:bottom, 3), (:top, 2), (:bottom, 1)] {
    expect game.play(:fold(Fold { edge, depth }))
  }

  folds = game.spectacle.board.legal_folds()
  expect folds.size == 8 and last_folds(game.spectacle.board) == folds
  for fold in folds {
    expect takings(game.outlook(:guest), fold) == 0 and crown(game.outlook(:guest), fold) == :kept
  }
}
