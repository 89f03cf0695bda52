import ./duels { random_duel }

test "every fold does what its preview said" (seed: u32) {
  var game = Game(seed)
  for turn in random_duel(seed).spectacle.turns {
    before = game.outlook(:guest)
    expect game.play(turn.move)
    :fold(fold) = turn.move else continue

    verdicts = meetings(before, fold).map(meeting => meeting.verdict)
    filled = game.guest.filled[before.seat.filled.size..]
    expect verdicts.count(verdict => verdict is :fills(_)) == filled.size
    expect filled.all(order => verdicts.has(:fills(order)))
    expect turn.served.all(dish => dish.owner == :guest or verdicts.has(:risk(dish.recipe)))

    after = placed_dishes(game.spectacle)
    earlier = placed_dishes(before.spectacle)
    changed = earlier.filter(
      was => after.any(now => now.recipe == was.recipe and now.is_upright != was.is_upright)
    )
    expect turned_over(earlier, turn.before.sheet.grid, fold) == changed
  }
}
