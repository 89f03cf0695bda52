// Moves that the guest tries out on a copy of the duel. A trial is given an Outlook and never the
// Game, so it can't give a secret away, or change the duel.
import ./board { Board, Move }
import ./game { Dish, Outlook, Turn, dishes_from, touches_of }
import ./seat { Seat }

// A turn that was skipped has no move. `before` and `seat` are as the turn found them.
pub data TrialTurn { before: Board, seat: Seat, move: Move?, served: List<Dish> = [] }

// `now` is what the guest would know after these turns, leaving out all that can't be foreseen.
pub type Trial { pub readonly now: Outlook, pub readonly turns: List<TrialTurn> }

pub fn Trial.new(outlook: Outlook) -> Trial {
  claim identical(result.now, outlook) and result.turns.is_empty()

  Trial { now: outlook, turns: [] }
}

pub fn Trial.board(self) -> read Board { @now.spectacle.board }

// Moves for whoever's turn it is. Nothing is drawn, and no more oil is foretold.
pub fn Trial.play(edit self, move: Move) {
  require @board().allows(move)

  spec before = old @now.spectacle.board
  spec held = old @now.seat.hand
  spec foretold = touches_of(before, move)
  claim @board().mover != before.mover
  claim @board().oil == before.next_oil and @board().next_oil is none
  claim @now.seat.hand == held.filter(order => not order.is_met_by(foretold))
  claim @now.seat.filled == old @now.seat.filled + held.filter(order => order.is_met_by(foretold))
  claim @turns.map(turn => turn.move) == (old @turns).map(turn => turn.move) + [some(move)]

  touches = touches_of(@board(), move)
  served = dishes_from(touches, @now.seat.hand, @now.player)
  @turns.push(TrialTurn { before: @board(), seat: @now.seat, move, served })
  @now.spectacle.turns.push(Turn { before: @board(), move, served })
  @now.spectacle.board.play(move, none)
  @now.seat.fill(touches)
}

pub fn Trial.can_skip(self) -> Bool { @board().mover == :cook and not @board().is_finished() }

pub fn Trial.skip(edit self) {
  require @can_skip()

  // It's never the guest's own turn that goes by. The oil moves on, and nothing else does.
  spec before = old @now.spectacle.board
  claim before.mover != :guest and @board().mover == :guest
  claim @board().oil == before.next_oil and @board().next_oil is none
  claim identical(@board().sheet, before.sheet) and @board().supply == before.supply
  claim identical(@now.seat, old @now.seat)

  @turns.push(TrialTurn { before: @board(), seat: @now.seat, move: none })
  @now.spectacle.board.pass_turn(none)
}

pub fn Trial.step_back(edit self) {
  claim if (old @turns).is_empty() { identical(self, old self) }

  turn = @turns.pop() else return
  if turn.move is not none { _ = @now.spectacle.turns.pop() }
  @now.spectacle.board = turn.before
  @now.seat = turn.seat
}

pub fn Trial.first_move(self) -> Move? { @turns.first()?.move }
