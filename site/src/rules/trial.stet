// Moves that the guest tries out on a copy of the duel. A trial is given an Outlook and never the
// Game, so it can't give a secret away, or change the duel.
import ./board { Board, Move, is_laid }
import ./ending { Pay }
import ./game { Dish, Outlook, Turn, deck_size_after, dishes_from, touches_of }
import ./grid { Fold }
import ./menu { Recipe }
import ./preview { Meeting, PlacedDish }
import ./seat { Seat }
import ./slice
import ./stack { Tile }

part proofs/trying

// A touch in a trial that would be a dish if she held its recipe. Nobody knows whether she does, so
// it has no owner.
pub data MaybeDish { recipe: Recipe, upper: Tile, lower: Tile }

// A turn that was skipped has no move. The fields above `move` are as the turn found them.
pub data TrialTurn {
  before: Board,
  seat: Seat,
  maybes: List<MaybeDish>,
  move: Move?,
  served: List<Dish> = [],
}

pub type Trial {
  // What the guest would know after these turns, leaving out all that can't be foreseen.
  pub readonly now: Outlook,
  pub readonly maybes: List<MaybeDish>,
  pub readonly turns: List<TrialTurn>,
}

pub fn Trial.new(outlook: Outlook) -> Trial {
  claim identical(result.now, outlook) and result.turns.is_empty() and result.maybes.is_empty()

  Trial { now: outlook, maybes: [], turns: [] }
}

pub fn Trial.outlook(self) -> Outlook { @now }

pub fn Trial.board(self) -> read Board { @now.spectacle.board }

// Moves for whoever's turn it is. Nothing is drawn, and no more oil is foretold.
pub fn Trial.play(edit self, move: Move) {
  require @board().allows(move)

  spec before = old @now.spectacle.board
  spec held = old @now.seat.hand
  spec foretold = touches_of(before, move)
  claim if move is :lay(filling, square) { is_laid(before, @board(), filling, square) }
  claim if move is :fold(fold) {
    @board().sheet == before.sheet.folded(fold) and @board().supply == before.supply
  }

  claim @board().mover != before.mover
  claim @board().oil == before.next_oil and @board().next_oil is none
  claim @now.seat.hand == held.filter(order => not order.is_met_by(foretold))
  claim @now.seat.filled == old @now.seat.filled + held.filter(order => order.is_met_by(foretold))
  claim @turns.map(turn => turn.move) == (old @turns).map(turn => turn.move) + [some(move)]

  touches = touches_of(@board(), move)
  served = dishes_from(touches, @now.seat.hand, @now.player)
  @turns.push(TrialTurn { before: @board(), seat: @now.seat, maybes: @maybes, move, served })
  if move is :fold(fold) { add_maybes(edit @maybes, preview.meetings(@outlook(), fold)) }
  @now.spectacle.turns.push(Turn { before: @board(), move, served })
  @now.spectacle.board.play(move, none)
  @now.seat.fill(touches)
}

fn add_maybes(edit maybes: List<MaybeDish>, meetings: [Meeting]) {
  // A recipe is added just when the preview warns of it for the first time.
  claim every recipe: Recipe {
    listings(maybes, recipe) == max(listings(old maybes, recipe), Int(warns_of(meetings, recipe)))
  }

  for meeting in meetings {
    :risk(recipe) = meeting.verdict else continue
    if maybes.any(dish => dish.recipe == recipe) { continue }
    maybes.push(MaybeDish { recipe, upper: meeting.touch.upper, lower: meeting.touch.lower })
  }
}

spec fn listings(dishes: [MaybeDish], recipe: Recipe) -> Int {
  dishes.count(dish => dish.recipe == recipe)
}

spec fn warns_of(meetings: [Meeting], recipe: Recipe) -> Bool {
  meetings.any(meeting => meeting.verdict == :risk(recipe))
}

pub fn Trial.can_skip(self) -> Bool { @board().mover == :cook and not @board().is_finished() }

pub fn Trial.skip(edit self) {
  require @can_skip()

  // It's never the guest's own turn that goes by. The oil moves on, and nothing else does.
  spec before = old @now.spectacle.board
  claim before.mover != :guest and @board().mover == :guest
  claim @board().oil == before.next_oil and @board().next_oil is none
  claim identical(@board().sheet, before.sheet) and @board().supply == before.supply
  claim identical(@now.seat, old @now.seat) and @maybes == old @maybes

  @turns.push(TrialTurn { before: @board(), seat: @now.seat, maybes: @maybes, move: none })
  @now.spectacle.board.pass_turn(none)
}

pub fn Trial.step_back(edit self) {
  claim if (old @turns).is_empty() { identical(self, old self) }

  turn = @turns.pop() else return
  if turn.move is not none { _ = @now.spectacle.turns.pop() }
  @now.spectacle.board = turn.before
  @now.seat = turn.seat
  @maybes = turn.maybes
}

pub fn Trial.first_move(self) -> Move? { @turns.first()?.move }

// The served dishes, real and trial, and then the maybe dishes.
pub fn Trial.placed_dishes(self) -> List<PlacedDish> {
  preview.placed_dishes(@now.spectacle)
    + @maybes.map(dish => preview.place(dish.recipe, none, dish.upper, dish.lower, @board().sheet))
}

pub fn Trial.face_down(self) -> Int { @drawn_in(@turns) }

// How many orders would have been drawn for those that these turns filled.
fn Trial.drawn_in(self, turns: [TrialTurn]) -> Int {
  real = @now.spectacle.dishes().size - @turns.sum(turn => turn.served.size)
  min(turns.sum(turn => turn.served.size), deck_size_after(real))
}

// What the guest's dishes, real and trial, would pay as they now lie.
pub fn Trial.pay(self) -> Pay {
  upside_down = slice.overturned(@now.spectacle.dishes(), @board().sheet)
  @promise(slice.worth(@now.seat.filled, upside_down))
}

// What they would pay after one more fold.
pub fn Trial.pay_after(self, fold: Fold) -> Pay { @promise(ending.coins_after(@outlook(), fold)) }

// The same moves, made for real, might also fill a face-down order. One that's drawn after the last
// fold comes too late for that.
fn Trial.promise(self, coins: Int) -> Pay {
  in_time = if @board().is_finished() { @turns[..@turns.size - 1] } else { @turns[..] }
  if @drawn_in(in_time) > 0 { :at_least(coins) } else { :exactly(coins) }
}
