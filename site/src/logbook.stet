// What's kept in the browser, so that a reload doesn't lose the duel.
import json { Json }
import ./cook/mind { Effort }
import ./rules/board { Move, Player }
import ./rules/game { Game }
import ./rules/slice { CrossSection }

pub data Logbook { seed: Int, is_gentle: Bool = false, moves: List<Move> = [] }
pub Logbook is Json

// A logbook that has been damaged is followed as far as its moves are legal.
pub fn Logbook.replay(self) -> Game {
  spec played = result.spectacle.turns.map(turn => turn.move)
  claim played.size <= @moves.size and played == @moves[..played.size]
  claim if @moves.get(played.size) is some(next) { not result.spectacle.board.allows(next) }

  var game = Game(@seed)
  for done, move in @moves {
    invariant game.spectacle.turns.map(turn => turn.move) == @moves[..done]

    if not game.play(move) { break }
  }

  game
}

pub fn Logbook.effort(self) -> Effort {
  claim (result == mind.gentle) == @is_gentle
  claim (result == mind.royal) == not @is_gentle

  if @is_gentle { mind.gentle } else { mind.royal }
}

// How the guest's finished duels have ended. `counted` has the seed of each one.
pub data Tally { won: u32 = 0, lost: u32 = 0, tied: u32 = 0, counted: List<Int> = [] }
pub Tally is Json

// Several tabs can finish the same duel, and only its first ending counts.
pub fn Tally.count(edit self, log: Logbook) {
  spec played = log.replay()
  spec is_due = played.spectacle.board.is_finished() and not (old @counted).has(log.seed)
  spec victor = CrossSection(played).winner()
  claim @won == old @won + Int(is_due and victor == Player.guest)
  claim @lost == old @lost + Int(is_due and victor == Player.cook)
  claim @tied == old @tied + Int(is_due and victor is none)
  claim if is_due { @counted == old @counted + [log.seed] } else { @counted == old @counted }

  game = log.replay()
  if not game.spectacle.board.is_finished() or @counted.has(log.seed) { return }
  @counted.push(log.seed)
  match CrossSection(game).winner() {
    some(:guest) => @won += 1
    some(:cook) => @lost += 1
    none => @tied += 1
  }
}
