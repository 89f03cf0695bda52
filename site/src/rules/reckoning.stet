// What the guest can work out about the cook's coins, by counting her draws and watching which
// touches she lets go by. It's given an Outlook and never the Game, so it can't give a secret away.
import ./board { Player }
import ./deal
import ./game { Outlook, Turn, deck_size_after, hand_size, touches_of }
import ./grid { Fold }
import ./menu { Recipe }
import ./seat { Order, Seat, makes }
import ./sheet { Touch }
import ./slice

part proofs/counting

// An order in her hand. Its place in the deck gives its price, and it's no recipe that has touched
// since she drew it.
data Card { price: Int, could_be: List<Recipe> }

// Nobody sees which card a dish of hers came from, so there's a guess for each that it could be.
// `coins` is what her dishes would then pay.
data Guess { hand: List<Card>, coins: Int }

// One way in which a move could divide her hand.
data Split { kept: List<Card>, filled: List<Order> }

// Each total that her dishes could pay after this fold, with those recipes upside down.
pub fn cooks_takings(outlook: Outlook, fold: Fold, upside_down: [Recipe]) -> List<Int> {
  // It leaves out no run of seats that she could have had.
  claim every seats: List<Seat> {
    if explains(seats, outlook.spectacle.turns)
        and seats.last() is some(seat)
        and is_hidden(seat.hand, outlook) {
      met = seat.hand.filter(order => order.is_met_by(outlook.spectacle.board.sheet.touches(fold)))
      any total in result { total == slice.due(seat.filled + met, upside_down) }
    }
  }

  touches = outlook.spectacle.board.sheet.touches(fold)
  dishes = outlook.spectacle.dishes()
  unseen = Recipe.all.filter(
    recipe => outlook.seat.price_of(recipe) is none and dishes.all(dish => dish.recipe != recipe)
  )

  guesses = reckon(outlook.spectacle.turns, upside_down)
  totals = guesses.flat_map(guess => guess.totals(touches, unseen, upside_down))
  prove every seat: Seat {
    if has_the_truth(guesses, seat, upside_down) and is_hidden(seat.hand, outlook) {
      any total in totals {
        total == slice.due(seat.filled + met(seat.hand, touches), upside_down)
      }
    }
  } by {
    prove is_dealt_from(seat.hand, unseen)
    prove every guess in guesses {
      every total in guess.totals(touches, unseen, upside_down) { totals.has(total) }
    }
  }

  totals
}

// Her totals if this guess is right, for each way in which unseen recipes could make up her hand.
fn Guess.totals(self, touches: [Touch], unseen: [Recipe], upside_down: [Recipe]) -> List<Int> {
  claim every seat: Seat {
    if @is_true_to(seat, upside_down) and is_dealt_from(seat.hand, unseen) {
      any total in result {
        total == slice.due(seat.filled + met(seat.hand, touches), upside_down)
      }
    }
  }

  touched = recipes_made(touches)
  fillable = unseen.filter(recipe => touched.has(recipe))
  ways = splits(@hand, touched, fillable)
  found = ways
    .filter(split => can_be_dealt(split.kept, unseen))
    .map(split => @coins + slice.worth(split.filled, upside_down))
  prove every split in ways {
    if can_be_dealt(split.kept, unseen) {
      any total in found { total == @coins + slice.due(split.filled, upside_down) }
    }
  }

  prove every seat: Seat {
    if @is_true_to(seat, upside_down) and is_dealt_from(seat.hand, unseen) {
      any total in found {
        total == slice.due(seat.filled + met(seat.hand, touches), upside_down)
      }
    }
  } by {
    prove can_split(@hand, seat.hand, touched, fillable)
    prove met(seat.hand, touches) == among(seat.hand, touched)
    prove is_dealt_from(apart_from(seat.hand, touched), unseen)
    prove every split in ways {
      if split.is_true_to(seat.hand, touched) { can_be_dealt(split.kept, unseen) }
    }

    prove slice.due(seat.filled + met(seat.hand, touches), upside_down)
      == @coins + slice.due(among(seat.hand, touched), upside_down)
  }

  found
}

fn reckon(turns: [Turn], upside_down: [Recipe]) -> List<Guess> {
  claim every seats: List<Seat> {
    if explains(seats, turns) { has_the_truth(result, seats[turns.size], upside_down) }
  }

  var guesses: List<Guess> = [Guess { hand: draw(Recipe.all.size, hand_size, hand_size), coins: 0 }]
  var dishes = 0
  for at, turn in turns {
    invariant dishes == turns[..at].sum(it => it.served.size)
    invariant every seats: List<Seat> {
      if explains(seats, turns) { has_the_truth(guesses, seats[at], upside_down) }
    }

    guesses = guess_again(guesses, turn, deck_size_after(dishes), upside_down)
    dishes += turn.served.size
  }

  guesses
}

// Keeps the guesses that explain one more turn. Those that come out alike are merged, or else each
// dish of hers could triple their number.
fn guess_again(guesses: [Guess], turn: Turn, deck_size: Int, upside_down: [Recipe]) -> List<Guess> {
  claim every before: Seat {
    every after: Seat {
      if follows(before, turn, deck_size, after) and has_the_truth(guesses, before, upside_down) {
        has_the_truth(result, after, upside_down)
      }
    }
  }

  touched = recipes_made(touches_of(turn.before, turn.move))
  served = recipes_served(turn, :cook)
  drawn = draw(deck_size, recipes_served(turn, :guest).size, served.size)
  found = guesses.flat_map(guess => guess.after(touched, served, drawn, upside_down))
  prove every before: Seat {
    every after: Seat {
      if follows(before, turn, deck_size, after) and has_the_truth(guesses, before, upside_down) {
        has_the_truth(found, after, upside_down)
      }
    }
  } by {
    is_seen_as_it_was(before, turn, deck_size, after, touched, served, drawn)
    prove every guess in guesses {
      if guess.is_true_to(before, upside_down) { has_the_truth(found, after, upside_down) }
    } by {
      prove has_the_truth(guess.after(touched, served, drawn, upside_down), after, upside_down)
      prove every next in guess.after(touched, served, drawn, upside_down) { found.has(next) }
    }
  }

  distinct = Set.of(found).into_list()
  prove every guess in found { distinct.has(guess) }
  distinct
}

fn Guess.after(
  self,
  touched: [Recipe],
  served: [Recipe],
  drawn: [Card],
  upside_down: [Recipe],
) -> List<Guess> {
  claim every before: Seat {
    every after: Seat {
      if @is_true_to(before, upside_down) and moves_on(before, touched, served, drawn, after) {
        has_the_truth(result, after, upside_down)
      }
    }
  }

  ways = splits(@hand, touched, served)
  found = ways.filter(split => split.filled.size == served.size).map(split => Guess {
    hand: split.kept + drawn.list(),
    coins: @coins + slice.worth(split.filled, upside_down),
  })

  prove every before: Seat {
    every after: Seat {
      if @is_true_to(before, upside_down) and moves_on(before, touched, served, drawn, after) {
        has_the_truth(found, after, upside_down)
      }
    }
  } by {
    prove every split in ways {
      if split.is_true_to(before.hand, touched) { has_the_truth(found, after, upside_down) }
    } by {
      prove fits(split.kept + drawn, after.hand)
    }
  }

  found
}

// The cards that she draws, after the guest has drawn.
fn draw(deck_size: Int, yours: Int, hers: Int) -> List<Card> {
  claim result.size == min(hers, max(deck_size - yours, 0))
  claim every i, card in result {
    card.price == deal.price_at(deck_size - yours - 1 - i)
      and every recipe: Recipe { card.could_be.has(recipe) }
  }

  top = max(deck_size - yours, 0)
  List.filled_by(min(hers, top), i => Card {
    price: deal.price_at(top - 1 - i),
    could_be: Recipe.all.list(),
  })
}

// Each card is either none of the recipes that touched, or is filled as one of those in `fillable`.
fn splits(hand: [Card], touched: [Recipe], fillable: [Recipe]) -> List<Split> {
  claim every orders: List<Order> {
    if can_split(hand, orders, touched, fillable) {
      any split in result { split.is_true_to(orders, touched) }
    }
  }

  card = hand.last() else return [Split { kept: [], filled: [] }]
  earlier = splits(hand[..hand.size - 1], touched, fillable)
  found = earlier.flat_map(split => split.with_card(card, touched, fillable))
  prove every orders: List<Order> {
    if can_split(hand, orders, touched, fillable) {
      any split in found { split.is_true_to(orders, touched) }
    }
  } by {
    spec rest = orders[..orders.size - 1]
    the_rest_are_distinct(orders)
    prove any split in earlier { split.is_true_to(rest, touched) }
    prove every split in earlier {
      if split.is_true_to(rest, touched) {
        any longer in found { longer.is_true_to(orders, touched) }
      }
    } by {
      takes_one_more(split, hand, orders, touched, fillable)
      prove every longer in split.with_card(card, touched, fillable) { found.has(longer) }
    }
  }

  found
}

fn Split.with_card(self, card: Card, touched: [Recipe], fillable: [Recipe]) -> List<Split> {
  passed_over = Card { ..card, could_be: card.could_be.filter(recipe => not touched.has(recipe)) }
  var found = fillable
    .filter(recipe => card.could_be.has(recipe) and @filled.all(order => order.recipe != recipe))
    .map(recipe => Split { ..self, filled: @filled + [Order { recipe, price: card.price }] })
  found.push(Split { ..self, kept: @kept + [passed_over] })
  found
}

// Whether each card could be a different one of these recipes.
fn can_be_dealt(hand: [Card], recipes: [Recipe]) -> Bool {
  claim every orders: List<Order> {
    if fits(hand, orders) and is_dealt_from(orders, recipes) { result }
  }

  card = hand.last() else return true
  for at, recipe in recipes {
    invariant every orders: List<Order> {
      if fits(hand, orders) and is_dealt_from(orders, recipes) {
        not recipes[..at].has(orders[orders.size - 1].recipe)
      }
    }

    if not card.could_be.has(recipe) { continue }
    others = recipes.filter(other => other != recipe)
    if can_be_dealt(hand[..hand.size - 1], others) { return true }
    prove every orders: List<Order> {
      if fits(hand, orders) and is_dealt_from(orders, recipes) {
        orders[orders.size - 1].recipe != recipe
      }
    } by {
      spec rest = orders[..orders.size - 1]
      the_rest_are_distinct(orders)
      prove not is_dealt_from(rest, others)
    }
  }

  false
}

fn recipes_made(touches: [Touch]) -> List<Recipe> {
  claim every recipe: Recipe {
    result.has(recipe) == touches.any(touch => makes(touch, recipe))
  }

  Recipe.all.filter(recipe => touches.any(touch => makes(touch, recipe)))
}

fn recipes_served(turn: Turn, owner: Player) -> List<Recipe> {
  turn.served.filter(dish => dish.owner == owner).map(dish => dish.recipe)
}
