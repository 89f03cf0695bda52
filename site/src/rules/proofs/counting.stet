// The guest's guesses always include the truth.
part of reckoning

import ../game { Dish }
import ../seat { copies }

// The size of the deck: with all its recipes, once the guest has been dealt three, and once she has
// too. They're written out, and not taken from the code, so that a slip there can't change them.
const full_deck = 18
pub const deck_at_her_deal = 15
const deck_at_first_turn = 12

spec fn fits(cards: [Card], orders: [Order]) -> Bool {
  cards.size == orders.size and every i in 0..cards.size {
    cards[i].price == orders[i].price and cards[i].could_be.has(orders[i].recipe)
  }
}

spec fn are_distinct(orders: [Order]) -> Bool {
  every recipe: Recipe { copies(orders, recipe) <= 1 }
}

spec fn is_dealt_from(orders: [Order], recipes: [Recipe]) -> Bool {
  are_distinct(orders) and every order in orders { recipes.has(order.recipe) }
}

// None of these orders is the player's own, or has been served.
pub spec fn is_hidden(orders: [Order], outlook: Outlook) -> Bool {
  are_distinct(orders) and every order in orders {
    outlook.seat.copies(order.recipe) == 0
      and every dish in outlook.spectacle.on_record() { dish.recipe != order.recipe }
  }
}

pub spec fn met(orders: [Order], touches: [Touch]) -> [Order] {
  orders.filter(order => order.is_met_by(touches))
}

spec fn among(orders: [Order], recipes: [Recipe]) -> [Order] {
  orders.filter(order => recipes.has(order.recipe))
}

spec fn apart_from(orders: [Order], recipes: [Recipe]) -> [Order] {
  orders.filter(order => not recipes.has(order.recipe))
}

spec fn can_split(cards: [Card], orders: [Order], touched: [Recipe], fillable: [Recipe]) -> Bool {
  fits(cards, orders)
    and are_distinct(orders)
    and every order in orders { fillable.has(order.recipe) or not touched.has(order.recipe) }
}

spec fn Split.is_true_to(self, orders: [Order], touched: [Recipe]) -> Bool {
  fits(@kept, apart_from(orders, touched)) and @filled == among(orders, touched)
}

spec fn Guess.is_true_to(self, seat: Seat, upside_down: [Recipe]) -> Bool {
  fits(@hand, seat.hand) and @coins == slice.due(seat.filled, upside_down)
}

spec fn has_the_truth(guesses: [Guess], seat: Seat, upside_down: [Recipe]) -> Bool {
  any guess in guesses { guess.is_true_to(seat, upside_down) }
}

spec fn moves_on(
  before: Seat,
  touched: [Recipe],
  served: [Recipe],
  drawn: [Card],
  after: Seat,
) -> Bool {
  kept = apart_from(before.hand, touched)
  are_distinct(before.hand)
    and every order in before.hand { served.has(order.recipe) or not touched.has(order.recipe) }
    and among(before.hand, touched).size == served.size
    and after.filled == before.filled + among(before.hand, touched)
    and kept.is_prefix_of(after.hand)
    and fits(drawn, after.hand[kept.size..])
}

// These orders are priced as the top of a deck of this size.
pub spec fn are_priced_from(orders: [Order], deck_size: Int) -> Bool {
  orders.size <= deck_size <= full_deck
    and every i in 0..orders.size { orders[i].price == deal.price_at(deck_size - 1 - i) }
}

pub spec fn served_to(dishes: [Dish], owner: Player) -> [Recipe] {
  dishes.filter(dish => dish.owner == owner).map(dish => dish.recipe)
}

// This turn could have taken her from one seat to the other.
pub spec fn follows(before: Seat, turn: Turn, deck_size: Int, after: Seat) -> Bool {
  touches = touches_of(turn.before, turn.move)
  filled = met(before.hand, touches)
  kept = before.hand.filter(order => not order.is_met_by(touches))
  top = max(deck_size - served_to(turn.served, :guest).size, 0)
  are_distinct(before.hand)
    and every order in before.hand {
      served_to(turn.served, :cook).has(order.recipe) or not order.is_met_by(touches)
    }
    and filled.size == served_to(turn.served, :cook).size
    and after.filled == before.filled + filled
    and kept.is_prefix_of(after.hand)
    and after.hand.size == kept.size + min(filled.size, top)
    and are_priced_from(after.hand[kept.size..], top)
}

pub spec fn left_after(turns: [Turn]) -> Int {
  max(deck_at_first_turn - turns.sum(turn => turn.served.size), 0)
}

// She could have had these seats: one at the deal, and one after each turn.
pub spec fn explains(seats: [Seat], turns: [Turn]) -> Bool {
  seats.size == turns.size + 1
    and seats[0].filled.is_empty()
    and seats[0].hand.size == 3
    and are_priced_from(seats[0].hand, deck_at_her_deal)
    and every i in 0..turns.size {
      follows(seats[i], turns[i], left_after(turns[..i]), seats[i + 1])
    }
}

proof fn the_rest_are_distinct(orders: [Order]) {
  require are_distinct(orders) and orders.size > 0

  spec rest = orders[..orders.size - 1]
  claim are_distinct(rest)
  claim every order in rest { order.recipe != orders[orders.size - 1].recipe }
}

proof fn takes_one_more(
  split: Split,
  cards: [Card],
  orders: [Order],
  touched: [Recipe],
  fillable: [Recipe],
) {
  require orders.size > 0 and can_split(cards, orders, touched, fillable)
  require split.is_true_to(orders[..orders.size - 1], touched)
  claim if split.with_card(cards[cards.size - 1], touched, fillable) returns found {
    any longer in found { longer.is_true_to(orders, touched) }
  }

  spec rest = orders[..orders.size - 1]
  spec last = orders[orders.size - 1]
  the_rest_are_distinct(orders)
  prove orders == rest + [last]
  if split.with_card(cards[cards.size - 1], touched, fillable) returns found {
    if touched.has(last.recipe) {
      prove among(orders, touched) == split.filled + [last]
      prove apart_from(orders, touched) == apart_from(rest, touched)
      prove split.filled.all(order => order.recipe != last.recipe)
      prove any longer in found {
        longer.kept == split.kept and longer.filled == split.filled + [last]
      }
    } else {
      prove among(orders, touched) == split.filled
      prove apart_from(orders, touched) == apart_from(rest, touched) + [last]
      prove found[found.size - 1].is_true_to(orders, touched)
    }
  }
}

proof fn is_seen_as_it_was(
  before: Seat,
  turn: Turn,
  deck_size: Int,
  after: Seat,
  touched: [Recipe],
  served: [Recipe],
  drawn: [Card],
) {
  spec touches = touches_of(turn.before, turn.move)
  spec top = max(deck_size - served_to(turn.served, :guest).size, 0)

  require follows(before, turn, deck_size, after)
  require every recipe: Recipe {
    touched.has(recipe) == touches.any(touch => makes(touch, recipe))
  }

  require served == served_to(turn.served, :cook)
  require drawn.size == min(served.size, top)
  require every i, card in drawn {
    card.price == deal.price_at(top - 1 - i) and every recipe: Recipe { card.could_be.has(recipe) }
  }

  claim moves_on(before, touched, served, drawn, after)

  spec kept = apart_from(before.hand, touched)
  prove met(before.hand, touches) == among(before.hand, touched)
  prove before.hand.filter(order => not order.is_met_by(touches)) == kept
  prove are_priced_from(after.hand[kept.size..], top)
  prove after.hand[kept.size..].size == drawn.size
  prove every i in 0..drawn.size { drawn[i].price == after.hand[kept.size..][i].price }
  prove fits(drawn, after.hand[kept.size..])
}
