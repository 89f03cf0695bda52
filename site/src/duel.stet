// The duel that's being played.
import ./rules/game { Game }

pub var current = Game(Random.below(1_000_000_000))
pub live board = @current.spectacle.board
