import ./game { random_duel }

test "a tile lines up a recipe just when some fold would then make it with that tile" (
  seed: u32,
  recipe: Recipe,
) {
  for turn in random_duel(seed).spectacle.turns {
    :lay(filling, square) = turn.move else continue
    var after = copy turn.before
    after.play(turn.move, :top)
    is_made = after.sheet.grid.folds().any(
      fold => after.sheet.touches(fold)
        .any(touch => makes(touch, recipe) and (touch.from == square or touch.onto == square))
    )
    expect lines_up(turn.before.sheet, filling, square, recipe) == is_made
  }
}
