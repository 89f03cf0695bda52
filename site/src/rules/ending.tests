import ./board { is_too_small }
import ./game { Game, random_duel }
import ./slice { CrossSection }

// Each last fold that either player could have made in a random duel, with the duel as it stood.
fn last_folds(seed: Int) -> List<(Game, Fold)> {
  var game = Game(seed), found = List<(Game, Fold)>()
  for turn in random_duel(seed).spectacle.turns {
    for fold in turn.before.legal_folds() {
      if is_too_small(turn.before.sheet.grid.folded(fold)) { found.push((game, fold)) }
    }

    expect game.play(turn.move)
  }

  found
}

fn sliced_after(take game: Game, fold: Fold) -> CrossSection {
  expect game.play(:fold(fold))
  CrossSection(game)
}

test "the slicing pays the guest what a last fold's preview said" (seed: u32) {
  for (game, fold) in last_folds(seed) {
    expect takings(game.outlook(:guest), fold)
      == slice.takings(sliced_after(game, fold).findings, :guest)
  }
}
