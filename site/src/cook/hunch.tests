import ../rules/duels { random_duel, staged }
import ../rules/notation { written_move }

test "she suspects what a tile lines up, and doubts what was passed over" {
  var game = staged(["b..c", "...m", "...."], [], [Order { recipe: :sambusa, price: 4 }])
  expect game.play(written_move("egg on A2"))
  guesses = hunches(game.outlook(:cook))
  expect guesses.filter(guess => guess.weight > 1.0).map(guess => guess.recipe)
    == [:classic, :hidden_sun]
  expect guesses.filter(guess => guess.weight < 1.0).map(guess => guess.recipe)
    == [:forodhani, :midnight_dhow]
  expect not guesses.any(guess => guess.recipe == :sambusa)
}

test "an imagined world agrees with all that she knows" (seed: u32) {
  game = random_duel(seed)
  outlook = game.outlook(:cook)
  var rng = random.new(seed)
  world = imagine(outlook, hunches(outlook), edit rng)
  expect world.cook == game.cook
  expect world.guest.hand.size == game.guest.hand.size

  // She knows which orders were filled, but not which of a turn's was drawn first.
  expect world.guest.filled.map(order => Int(order.recipe)).sorted()
    == game.guest.filled.map(order => Int(order.recipe)).sorted()
  orders = world.deck + world.guest.hand + world.guest.filled + world.cook.hand + world.cook.filled
  expect orders.map(order => Int(order.recipe)).sorted() == List.filled_by(18, i => i)
}
