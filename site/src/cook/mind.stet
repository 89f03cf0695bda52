// Chooses the cook's move. She's given an Outlook and never the Game, so she can't see a secret.
import random { Rng }
import ../rules/board { Move }
import ../rules/game { Outlook }
import ../rules/menu { Filling }
import ../rules/plans
import ./hunch
import ./playout { play_out }
import ./sketch { Sketch, sign }

// She considers up to `moves` moves, and imagines about `duels` duels in each round of thinking.
pub data Effort { moves: Int, duels: Int } where moves >= 1 and duels >= 1

pub const gentle = Effort { moves: 8, duels: 60 }
pub const royal = Effort { moves: 200, duels: 1200 }

// She also weighs a few tiles that do nothing for her own orders, since they may block or bluff.
const idle_share = 0.08

// `index` is a position in the list of moves.
data Candidate { index: Int, merit: F64 = 0.0 }

// Tries each candidate in the same imagined worlds, drops the worse half, and repeats.
pub fn choose(outlook: Outlook, effort: Effort, seed: Int) -> Move {
  require not outlook.spectacle.board.is_finished()
  claim outlook.spectacle.board.allows(result)

  var rng = random.new(seed)
  moves = moves_to_weigh(outlook, edit rng)
  var candidates =
    rng.sample(List.filled_by(moves.size, index => Candidate { index }), effort.moves)
  suspected = hunch.hunches(outlook)
  while candidates.size > 1 {
    for _ in 0..effort.duels.ceil_div(candidates.size) {
      sketch = Sketch(outlook.spectacle, hunch.imagine(outlook, suspected, edit rng))
      for edit candidate in candidates {
        candidate.merit += merit(sketch, moves[candidate.index], edit rng)
      }
    }

    candidates.sort_with((a, b) => a.merit > b.merit)
    candidates.truncate(candidates.size.ceil_div(2))
  }

  moves[candidates[0].index]
}

// This runs from -1 to 1. It flattens out, because a win matters more than its size.
fn merit(sketch: Sketch, move: Move, edit rng: Rng) -> F64 {
  lead = F64(sign(sketch.mover) * play_out(sketch, move, edit rng))
  lead / (lead.abs() + 4.0)
}

fn moves_to_weigh(outlook: Outlook, edit rng: Rng) -> List<Move> {
  claim every move in result { outlook.spectacle.board.allows(move) }

  board = outlook.spectacle.board
  var moves = board.sheet.grid.folds().map(fold => Move.fold(fold))
  for square in board.sheet.grid.squares() {
    for filling in Filling.all {
      is_useful =
        outlook.seat.hand.any(order => plans.lines_up(board.sheet, filling, square, order.recipe))
      if is_useful or rng.chance(idle_share) { moves.push(:lay(filling, square)) }
    }
  }

  moves.filter(move => board.allows(move))
}
