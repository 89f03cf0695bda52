import ../rules/duels { random_duel }
import ../rules/game { Game, undealt }
import ../rules/slice { CrossSection, takings }

fn true_lead(game: Game) -> Int {
  findings = CrossSection(game).findings
  takings(findings, :cook) - takings(findings, :guest)
}

fn sketch_of(game: Game) -> Sketch {
  Sketch(game.spectacle, World { guest: game.guest, cook: game.cook, deck: undealt(game) })
}

test "a sketch made at any turn follows the real duel to its end" (seed: u32, sketched_at: u8) {
  var game = Game(seed)
  var sketch = sketch_of(game)
  for number, turn in random_duel(seed).spectacle.turns {
    if number == sketched_at % 16 { sketch = sketch_of(game) }
    for square in sketch.grid.squares() {
      for filling in Filling.all {
        expect sketch.can_lay(filling, square) == turn.before.allows(:lay(filling, square))
      }
    }

    gain = if turn.move is :fold(fold) { sketch.gain(fold) } else { Gain { served: 0, turned: 0 } }
    foretold = sketch.lead + gain.served + gain.turned
    expect game.play(turn.move)
    sketch.play(turn.move, game.spectacle.board.next_oil else panic("no forecast"))
    expect sketch.lead == true_lead(game) and sketch.lead == foretold
  }

  expect sketch.is_finished()
}
