// What the guest can work out about the cook's coins, by counting her draws and watching which
// touches she lets go by. It's given an Outlook and never the Game, so it can't give a secret away.
import ./board { Player }
import ./deal
import ./game { Outlook, Turn, hand_size, touches_of }
import ./grid { Fold }
import ./menu { Recipe }
import ./seat { Order, makes }
import ./sheet { Touch }
import ./slice

// An order in her hand. Its place in the deck gives its price, and it's no recipe that has touched
// since she drew it.
data Card { price: Int, could_be: List<Recipe> }

// Nobody sees which card a dish of hers came from, so there's a guess for each that it could be.
// `coins` is what her dishes would then pay.
data Guess { hand: List<Card>, coins: Int }

data Reckoning { guesses: Set<Guess>, deck_size: Int }

// One way in which a move could divide her hand.
data Split { kept: List<Card>, filled: List<Order> }

// Each total that her dishes could pay after this fold, with those recipes upside down.
pub fn cooks_takings(outlook: Outlook, fold: Fold, upside_down: [Recipe]) -> Set<Int> {
  touched = recipes_made(outlook.spectacle.board.sheet.touches(fold))
  dishes = outlook.spectacle.dishes()
  unseen = Recipe.all.filter(
    recipe => outlook.seat.price_of(recipe) is none and dishes.all(dish => dish.recipe != recipe)
  )

  var totals = Set<Int>()
  for guess in reckon(outlook.spectacle.turns, upside_down).guesses {
    for split in splits(guess.hand, touched, unseen.filter(recipe => touched.has(recipe))) {
      if can_be_dealt(split.kept, unseen) {
        totals.add(guess.coins + slice.worth(split.filled, upside_down))
      }
    }
  }

  totals
}

fn reckon(turns: [Turn], upside_down: [Recipe]) -> Reckoning {
  (hand, deck_size) = draw(Recipe.all.size, hand_size, hand_size)
  var reckoning = Reckoning { guesses: Set.of([Guess { hand, coins: 0 }]), deck_size }
  for turn in turns { reckoning = reckoning.after(turn, upside_down) }
  reckoning
}

fn Reckoning.after(self, turn: Turn, upside_down: [Recipe]) -> Reckoning {
  touched = recipes_made(touches_of(turn.before, turn.move))
  served = recipes_served(turn, :cook)
  (drawn, deck_size) = draw(@deck_size, recipes_served(turn, :guest).size, served.size)
  var guesses = Set<Guess>()
  for guess in @guesses {
    for split in splits(guess.hand, touched, served) {
      if split.filled.size != served.size { continue }
      coins = guess.coins + slice.worth(split.filled, upside_down)
      guesses.add(Guess { hand: split.kept + copy drawn, coins })
    }
  }

  Reckoning { guesses, deck_size }
}

// The guest draws first, and then she does. Returns her cards, and how many the deck has left.
fn draw(deck_size: Int, yours: Int, hers: Int) -> (List<Card>, Int) {
  top = max(deck_size - yours, 0)
  cards = List.filled_by(min(hers, top), i => Card {
    price: deal.price_at(top - 1 - i),
    could_be: Recipe.all.list(),
  })

  (cards, top - cards.size)
}

// Each card is either none of the recipes that touched, or is filled as one of those in `fillable`.
fn splits(hand: [Card], touched: [Recipe], fillable: [Recipe]) -> List<Split> {
  card = hand.last() else return [Split { kept: [], filled: [] }]
  passed_over = Card { ..card, could_be: card.could_be.filter(recipe => not touched.has(recipe)) }
  var found = List<Split>()
  for split in splits(hand[..hand.size - 1], touched, fillable) {
    found.push(Split { ..split, kept: split.kept + [passed_over] })
    for recipe in fillable {
      if card.could_be.has(recipe) and split.filled.all(order => order.recipe != recipe) {
        found.push(Split { ..split, filled: split.filled + [Order { recipe, price: card.price }] })
      }
    }
  }

  found
}

// Whether each card could be a different one of these recipes.
fn can_be_dealt(hand: [Card], recipes: [Recipe]) -> Bool {
  card = hand.last() else return true
  recipes.any(
    recipe => card.could_be.has(recipe)
      and can_be_dealt(hand[..hand.size - 1], recipes.filter(other => other != recipe))
  )
}

fn recipes_made(touches: [Touch]) -> List<Recipe> {
  Recipe.all.filter(recipe => touches.any(touch => makes(touch, recipe)))
}

fn recipes_served(turn: Turn, owner: Player) -> List<Recipe> {
  turn.served.filter(dish => dish.owner == owner).map(dish => dish.recipe)
}
