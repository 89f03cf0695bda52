// A real duel draws and serves just as the guest reckons that it does.
part of game

import ../reckoning { are_priced_from, explains, follows, is_hidden, left_after, served_to }

// Plays the moves that are legal, and lists the seats that she had along the way.
pub fn replay_with_seats(seed: Int, moves: [Move]) -> (Game, List<Seat>) {
  claim explains(result.1, result.0.spectacle.turns) and result.1.last() == result.0.cook

  var game = Game(seed)
  var seats: List<Seat> = [game.cook]
  prove are_priced_from(game.cook.hand, reckoning.deck_at_her_deal)
  for move in moves {
    // This is why the guest can tell the price of each order that she draws.
    invariant game.is_dealt_in_turn()
    invariant explains(seats, game.spectacle.turns) and seats.last() == game.cook

    if not game.spectacle.board.allows(move) { continue }
    play_in_turn(edit game, move)
    seats.push(game.cook)
  }

  (game, seats)
}

// Each dish has taken one order from the deck, whose prices go round in turn.
spec fn Game.is_dealt_in_turn(self) -> Bool {
  @deck.size == left_after(@spectacle.turns)
    and every position, order in @deck { order.price == deal.price_at(position) }
    and (@deck.is_empty() or (@guest.hand.size == 3 and @cook.hand.size == 3))
}

fn play_in_turn(edit game: Game, move: Move) {
  proved require game.is_dealt_in_turn() and game.spectacle.board.allows(move)
  claim game.is_dealt_in_turn()
  claim game.spectacle.turns.last() is some(turn)
    and game.spectacle.turns == old game.spectacle.turns + [turn]
    and follows(old game.cook, turn, left_after(old game.spectacle.turns), game.cook)

  before = copy game
  touches = touches_of(before.spectacle.board, move)
  served = before.served_by(touches)
  _ = game.play(move)
  spec turn = game.spectacle.turns[game.spectacle.turns.size - 1]
  proof is_served_what_is_met(before, touches, served, :guest)
  proof is_served_what_is_met(before, touches, served, :cook)
  proof draws_in_turn(before, turn, touches, game)
}

proof fn is_served_what_is_met(game: Game, touches: [Touch], served: [Dish], owner: Player) {
  require served == game.served_by(touches)

  spec met = game.seat_of(owner).hand.filter(order => order.is_met_by(touches))
  claim is_permutation(served_to(served, owner), met.map(order => order.recipe))

  prove every recipe: Recipe {
    served_to(served, owner).count_of(recipe) == met.map(order => order.recipe).count_of(recipe)
  } by {
    prove copies(met, recipe) <= copies(game.seat_of(owner).hand, recipe) <= 1
    prove servings(served, owner, recipe) == copies(met, recipe)
    prove served_to(served, owner).count_of(recipe) == servings(served, owner, recipe)
  }
}

proof fn draws_in_turn(before: Game, turn: Turn, touches: [Touch], after: Game) {
  spec guest_met = before.guest.hand.filter(order => order.is_met_by(touches))
  spec cook_met = before.cook.hand.filter(order => order.is_met_by(touches))
  spec guest_kept = before.guest.hand.filter(order => not order.is_met_by(touches))
  spec cook_kept = before.cook.hand.filter(order => not order.is_met_by(touches))

  require before.is_dealt_in_turn() and touches == touches_of(turn.before, turn.move)
  require after.spectacle.turns == before.spectacle.turns + [turn]
  require is_permutation(served_to(turn.served, :guest), guest_met.map(order => order.recipe))
  require is_permutation(served_to(turn.served, :cook), cook_met.map(order => order.recipe))
  require after.cook.filled == before.cook.filled + cook_met
  require after.has_drawn(guest_kept, cook_kept, before.deck)

  claim after.is_dealt_in_turn()
  claim follows(before.cook, turn, left_after(before.spectacle.turns), after.cook)

  prove turn.served.size == served_to(turn.served, :guest).size + served_to(turn.served, :cook).size
  prove turn.served.size == guest_met.size + cook_met.size
  prove guest_met.size + guest_kept.size == before.guest.hand.size
  prove cook_met.size + cook_kept.size == before.cook.hand.size
  prove left_after(after.spectacle.turns) == max(before.deck.size - turn.served.size, 0)
  spec top = max(before.deck.size - guest_met.size, 0)
  prove drawn(guest_kept, before.deck).size == before.deck.size - top
  prove after.cook.hand == cook_kept + drawn(cook_kept, before.deck[..top])
  prove drawn(cook_kept, before.deck[..top]).size == min(cook_met.size, top)
  prove are_priced_from(drawn(cook_kept, before.deck[..top]), top)
  prove after.cook.hand[cook_kept.size..] == drawn(cook_kept, before.deck[..top])
  prove every order in cook_met { served_to(turn.served, :cook).has(order.recipe) }
}

pub proof fn her_hand_is_hidden(game: Game) {
  claim is_hidden(game.cook.hand, game.outlook(:guest))

  prove every order in game.cook.hand {
    game.guest.copies(order.recipe) == 0
      and every dish in game.spectacle.on_record() { dish.recipe != order.recipe }
  } by {
    prove copies(game.cook.hand, order.recipe) > 0
    prove every owner: Player {
      servings(game.spectacle.on_record(), owner, order.recipe) == 0
    }
  }
}
