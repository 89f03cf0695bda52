import ./board { Player }
import ./duels { DuelKind, endgames, last_folds }
import ./game { Game, touches_of }
import ./notation { written }
import ./seat { Order, Seat }
import ./slice { CrossSection }

fn sliced_after(take game: Game, fold: Fold) -> CrossSection {
  expect game.play(:fold(fold))
  CrossSection(game)
}

test "the slicing bears out what a last fold's preview says" (seed: u32, kind: DuelKind) {
  for game in endgames(seed, kind) {
    for fold in last_folds(game.spectacle.board) {
      section = sliced_after(game, fold)
      expect coins_after(game.outlook(:guest), fold) == slice.takings(section.findings, :guest)
      expect section.winner() == match crown(game.outlook(:guest), fold) else continue {
        :won => some(Player.guest)
        :kept => some(Player.cook)
        :shared => none
      }
    }
  }
}

// A slow model, which deals her every order that the guest hasn't seen, at each of her draws. It
// keeps the seats that would have been served just what she was.
fn possible_seats(seed: Int, game: Game) -> List<Seat> {
  var replayed = Game(seed)
  var seats = dealt([Seat {}], replayed.cook.hand, game.guest)
  for turn in game.spectacle.turns {
    held = copy replayed.cook.hand
    expect replayed.play(turn.move)
    touches = touches_of(turn.before, turn.move)
    if touches.is_empty() { continue }
    for edit seat in seats { seat.fill(touches) }
    seats.retain(seat => recipes_of(seat.filled) == recipes_of(replayed.cook.filled))
    seats = dealt(seats, replayed.cook.hand.filter(order => not held.has(order)), game.guest)
  }

  seats
}

fn recipes_of(orders: [Order]) -> Set<Recipe> { Set.of(orders.map(order => order.recipe)) }

// Only the prices of her real draws are used, since a guest who counts knows those.
fn dealt(seats: [Seat], drawn: [Order], guest: Seat) -> List<Seat> {
  var grown = seats.list()
  for real in drawn {
    grown = grown.flat_map(
      seat => Recipe.all
        .filter(recipe => seat.price_of(recipe) is none and guest.price_of(recipe) is none)
        .map(recipe => Seat { ..seat, hand: seat.hand + [Order { recipe, price: real.price }] })
    )
  }

  grown
}

test "the crown is named just when every deal that fits would end the same way" {
  set_time_limit(3m)
  seed = each(0..8)
  for game in endgames(seed, each(DuelKind.all)) {
    (outlook, seats) = (game.outlook(:guest), possible_seats(seed, game))
    for fold in last_folds(game.spectacle.board) {
      findings = sliced_after(game, fold).findings
      halved = findings.filter(it => not it.is_upright).map(it => it.dish.recipe)
      touches = game.spectacle.board.sheet.touches(fold)
      var totals = Set<Int>()
      for seat in seats {
        filled = seat.filled + seat.hand.filter(order => order.is_met_by(touches))
        totals.add(filled.sum(it => if halved.has(it.recipe) { it.price / 2 } else { it.price }))
      }

      expect Set.of(reckoning.cooks_takings(outlook, fold, halved)) == totals
      yours = slice.takings(findings, :guest)
      expect (crown(outlook, fold) == :won) == totals.all(hers => yours > hers)
      expect (crown(outlook, fold) == :kept) == totals.all(hers => yours < hers)
      expect (crown(outlook, fold) == :shared) == totals.all(hers => yours == hers)
    }
  }
}

test "whichever last fold she has to choose from, its preview says that she keeps the crown" {
  var game = Game(5)
  for move in written("top 4, right 5, bottom 3, top 2, bottom 1") { expect game.play(move) }

  folds = game.spectacle.board.legal_folds()
  expect folds.size == 8 and last_folds(game.spectacle.board) == folds
  for fold in folds {
    expect coins_after(game.outlook(:guest), fold) == 0
      and crown(game.outlook(:guest), fold) == :kept
  }
}
