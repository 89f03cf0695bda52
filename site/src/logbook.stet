// What's kept in the browser, so that a reload doesn't lose the duel.
import json { Json }
import ./cook/mind { Effort }
import ./rules/board { Move, Player }
import ./rules/game { Game }

pub data Logbook { seed: Int, is_gentle: Bool = false, moves: List<Move> = [] }
pub Logbook is Json

// A logbook that has been damaged is followed as far as its moves are legal.
pub fn Logbook.replay(self) -> Game {
  spec played = result.spectacle.turns.map(turn => turn.move)
  claim played.size <= @moves.size and played == @moves[..played.size]
  claim if @moves.get(played.size) is some(next) { not result.spectacle.board.allows(next) }

  var game = Game(@seed)
  for done, move in @moves {
    invariant game.spectacle.turns.map(turn => turn.move) == @moves[..done]

    if not game.play(move) { break }
  }

  game
}

pub fn Logbook.effort(self) -> Effort {
  claim (result == mind.gentle) == @is_gentle
  claim (result == mind.royal) == not @is_gentle

  if @is_gentle { mind.gentle } else { mind.royal }
}

// How the guest's finished duels have ended. `counted` has the seed of each one.
pub data Tally { won: u32 = 0, lost: u32 = 0, tied: u32 = 0, counted: List<Int> = [] }
pub Tally is Json

// Several tabs can finish the same duel, and only its first ending counts.
pub fn Tally.count(edit self, seed: Int, winner: Player?) {
  spec is_new = not (old @counted).has(seed)
  claim @won == old @won + Int(is_new and winner == Player.guest)
  claim @lost == old @lost + Int(is_new and winner == Player.cook)
  claim @tied == old @tied + Int(is_new and winner is none)
  claim every other: Int {
    @counted.has(other) == (other == seed or (old @counted).has(other))
  }

  if @counted.has(seed) { return }
  @counted.push(seed)
  match winner {
    some(:guest) => @won += 1
    some(:cook) => @lost += 1
    none => @tied += 1
  }
}
