// The cook can't see the other hand, so she guesses at it from the moves that she has watched.
import random { Rng }
import ../rules/board { Player }
import ../rules/game { Outlook, Spectacle, Turn, hand_size }
import ../rules/menu { Recipe }
import ../rules/plans
import ../rules/seat { Order, Seat, prices }
import ./sketch { World }

// A recipe that she hasn't seen, and how strongly she suspects that her rival holds it.
pub data Hunch { recipe: Recipe, weight: F64 }

pub fn hunches(outlook: Outlook) -> List<Hunch> {
  crowds_hunches(outlook.spectacle, outlook.player.other())
    .filter(hunch => outlook.seat.price_of(hunch.recipe) is none)
}

// What anyone who has watched the duel might guess about this player's hand.
pub fn crowds_hunches(spectacle: Spectacle, suspect: Player) -> List<Hunch> {
  dishes = spectacle.dishes()
  Recipe.all
    .filter(recipe => not dishes.any(dish => dish.recipe == recipe))
    .map(recipe => Hunch { recipe, weight: suspicion(spectacle, suspect, recipe) })
}

fn suspicion(spectacle: Spectacle, suspect: Player, recipe: Recipe) -> F64 {
  var weight = 1.0
  for turn in spectacle.turns {
    if turn.before.mover == suspect { weight *= evidence(turn, recipe) }

    // A dish explains some of the earlier moves, and any order could have been drawn in its place.
    if turn.served.any(dish => dish.owner == suspect) { weight = weight.sqrt() }
  }

  weight
}

// People line up the orders that they hold, and seldom pass up a chance to fill one.
fn evidence(turn: Turn, recipe: Recipe) -> F64 {
  was_ready = not plans.legal_folds_making(turn.before, recipe).is_empty()
  match turn.move {
    :fold(fold) if plans.folds_making(turn.before.sheet, recipe).has(fold) => 0.02
    :lay(filling, square) if plans.lines_up(turn.before.sheet, filling, square, recipe) => 6.0
    else => if was_ready and turn.served.is_empty() { 0.15 } else { 1.0 }
  }
}

// Deals the unseen recipes at random, favoring the rival's hand for those that she suspects.
pub fn imagine(outlook: Outlook, suspected: [Hunch], edit rng: Rng) -> World {
  var unseen = suspected.list(), rival = Seat {}
  for _ in 0..hand_size {
    pick = rng.weighted(unseen.map(hunch => hunch.weight)) else break
    rival.hand.push(at_any_price(unseen.swap_remove(pick).recipe, edit rng))
  }

  for dish in outlook.spectacle.dishes() {
    if dish.owner != outlook.player { rival.filled.push(at_any_price(dish.recipe, edit rng)) }
  }

  rng.shuffle(edit unseen)
  deck = unseen.map(hunch => at_any_price(hunch.recipe, edit rng))
  match outlook.player {
    :cook => World { guest: rival, cook: outlook.seat, deck }
    :guest => World { guest: outlook.seat, cook: rival, deck }
  }
}

fn at_any_price(recipe: Recipe, edit rng: Rng) -> Order {
  Order { recipe, price: prices[rng.below(prices.size)] }
}
