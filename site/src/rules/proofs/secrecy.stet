// Neither player can learn the other's secrets from the game.
part of game

// Change the guest's hand and prices, the deck and the oil to come, and the cook can't tell.
pub proof fn the_cook_cannot_peek(one: Game, other: Game) {
  require identical(one.spectacle, other.spectacle) and one.cook == other.cook
  claim identical(one.outlook(:cook), other.outlook(:cook))
}

pub proof fn the_guest_cannot_peek(one: Game, other: Game) {
  require identical(one.spectacle, other.spectacle) and one.guest == other.guest
  claim identical(one.outlook(:guest), other.outlook(:guest))
}

// Take two duels that look alike, and have the same oil to come. If a move fills the same recipes
// in both, they still look alike after it. So the record tells nothing of the other orders in a
// hand, of their prices, of the order that they were drawn in, or of the deck.
pub fn a_move_shows_only_what_it_serves(
  edit one: Game,
  edit other: Game,
  move: Move,
) -> ProofOnly<Bool> {
  claim result

  touches = touches_of(one.spectacle.board, move)
  spec were_alike = identical(one.spectacle, other.spectacle)
    and identical(one.rng, other.rng)
    and fill_alike(touches, one.guest.hand, other.guest.hand)
    and fill_alike(touches, one.cook.hand, other.cook.hand)

  proof are_served_alike(Recipe.all, touches, one.guest.hand, other.guest.hand, :guest)
  proof are_served_alike(Recipe.all, touches, one.cook.hand, other.cook.hand, :cook)

  // The move's dishes are the only part of the record that's worked out from the hands.
  (served, other_served) = (one.served_by(touches), other.served_by(touches))
  prove if were_alike { identical(served, other_served) }
  _ = one.play(move)
  _ = other.play(move)
  prove if were_alike { identical(one.rng, other.rng) }
  prove if were_alike { identical(one.spectacle.board, other.spectacle.board) }
  prove if were_alike { identical(one.spectacle.turns, other.spectacle.turns) }
  proof_only(
    if were_alike {
      identical(one.spectacle, other.spectacle) and identical(one.rng, other.rng)
    }
  )
}

spec fn fill_alike(touches: [Touch], one: [Order], other: [Order]) -> Bool {
  every recipe: Recipe {
    if touches.any(touch => makes(touch, recipe)) { holds(one, recipe) == holds(other, recipe) }
  }
}

proof fn are_served_alike(
  recipes: [Recipe],
  touches: [Touch],
  one: [Order],
  other: [Order],
  owner: Player,
) {
  claim if fill_alike(touches, one, other) {
    recipes.filter_map(recipe => dish_of(recipe, touches, one, owner))
      == recipes.filter_map(recipe => dish_of(recipe, touches, other, owner))
  }

  if fill_alike(touches, one, other) and recipes.last() is some(last) {
    are_served_alike(recipes[..recipes.size - 1], touches, one, other, owner)
    prove recipes == recipes[..recipes.size - 1] + [last]
  }
}

spec fn holds(orders: [Order], recipe: Recipe) -> Bool {
  orders.any(order => order.recipe == recipe)
}
