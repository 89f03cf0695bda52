import ./rules/duels { random_duel }
import ./rules/game { undealt }
import ./words

test "a duel that's saved at any turn comes back just as it was" (seed: Int, is_gentle: Bool) {
  var game = Game(seed), log = Logbook { seed, is_gentle }
  for turn in random_duel(seed).spectacle.turns {
    expect game.play(turn.move)
    log.moves.push(turn.move)
    reloaded = json.decode<Logbook>(json.encode(log))
    replayed = reloaded.replay()
    expect reloaded == log and replayed.spectacle == game.spectacle
    expect replayed.guest == game.guest and replayed.cook == game.cook
    expect undealt(replayed) == undealt(game)
  }
}

// A saved duel is only a seed and its moves. If this fails, the change would alter duels that
// people have under way.
test "a seed gives the deck and the oil that it always has" {
  game = Game(5)
  orders = game.guest.hand + game.cook.hand + undealt(game).reversed()
  expect orders.map(order => "{order.recipe.name} {order.price}") == [
    "monsoon 8", "spice_island 6", "cocoa_custard 4", "hidden_sun 8", "midnight_dhow 6",
    "sambusa 4", "pili_pili 8", "mtori 6", "morning_ferry 4", "ndizi_nyama 8", "sultans_secret 6",
    "forodhani 4", "red_lantern 8", "kachumbari 6", "classic 4", "eclipse 8", "stone_town 6",
    "mishkaki 4",
  ]
  expect random_duel(5).spectacle.turns.map(turn => words.oil_name(turn.before.oil)).join(" ")
    == "right left top right left bottom right left bottom top bottom top bottom top right left top bottom"
}

// A tally that was saved with no seeds keeps its counts.
expect json.decode<Tally>(`{"won":1,"lost":2,"tied":3}`) == Tally { won: 1, lost: 2, tied: 3 }
