// A trial tells the truth, and can be taken back.
part of trial

import ../game { Game }
import ../grid { Square }
import ../menu { Filling }
import ../seat { Order }
import ../sheet

// The trial shows this duel as it is, apart from the oil and the orders that it couldn't foresee.
// `held` is the hand that the trial began with.
spec fn Trial.is_true_to(self, game: Game, held: [Order]) -> Bool {
  (tried, real) = (@now.spectacle.board, game.spectacle.board)
  identical(tried.sheet, real.sheet)
    and identical(tried.supply, real.supply)
    and tried.mover == real.mover
    and (tried.oil is none or tried.oil == real.oil)
    and (tried.next_oil is none or tried.next_oil == real.next_oil)
    and every order in held {
      (@now.seat.hand.has(order) and game.guest.hand.has(order) and not @now.seat.filled.has(order))
        or (@now.seat.filled.has(order) and game.guest.filled.has(order))
    }
}

pub proof fn a_trial_starts_true(game: Game) {
  claim Trial(game.outlook(:guest)).is_true_to(game, game.guest.hand)
}

// Any move that can be made for real can be tried. It makes the same touches, and the trial is
// still true afterward. So that holds for any run of moves.
pub fn a_trial_stays_true(
  edit trial: Trial,
  edit game: Game,
  held: [Order],
  move: Move,
) -> ProofOnly<Bool> {
  claim result

  spec was_true = trial.is_true_to(game, held)
  spec touches_alike = touches_of(trial.board(), move) == touches_of(game.spectacle.board, move)
  if not game.play(move) { return proof_only(true) }
  if not trial.board().allows(move) { return proof_only(not was_true) }
  trial.play(move)
  proof if was_true and move is :lay(filling, square) {
    are_laid_alike(
      old trial.now.spectacle.board,
      old game.spectacle.board,
      trial.now.spectacle.board,
      game.spectacle.board,
      filling,
      square,
    )
  }

  prove if was_true { touches_alike }
  prove if was_true {
    identical(trial.now.spectacle.board.supply, game.spectacle.board.supply)
  }

  prove if was_true {
    identical(trial.now.spectacle.board.sheet, game.spectacle.board.sheet)
  }

  proof_only(if was_true { touches_alike and trial.is_true_to(game, held) })
}

proof fn are_laid_alike(
  one: Board,
  other: Board,
  one_after: Board,
  other_after: Board,
  filling: Filling,
  square: Square,
) {
  require one.sheet == other.sheet and one.supply == other.supply
  require is_laid(one, one_after, filling, square) and is_laid(other, other_after, filling, square)
  claim one_after.sheet == other_after.sheet and one_after.supply == other_after.supply

  sheet.a_sheet_is_its_layers(one_after.sheet, other_after.sheet)
}

// A guest is never shown a dish that the real moves wouldn't serve, nor denied one that they would.
pub proof fn a_true_trial_fills_the_same_orders(
  trial: Trial,
  game: Game,
  held: [Order],
  order: Order,
) {
  require trial.is_true_to(game, held) and held.has(order)
  claim trial.now.seat.filled.has(order) == game.guest.filled.has(order)
}

// A move of none is a skip.
pub fn stepping_back_undoes_a_turn(edit trial: Trial, move: Move?) {
  claim trial == old trial

  match move {
    some(tried) if trial.board().allows(tried) => trial.play(tried)
    none if trial.can_skip() => trial.skip()
    else => return
  }

  trial.step_back()
}
