// One player's secrets: the orders in their hand, and what each customer has offered.
import ./menu { Recipe, recipe_for }
import ./sheet { Touch }

// Prices are even, so that half of one is a whole number of coins.
pub const prices = [4, 6, 8]

pub data Order { key recipe: Recipe, price: Int }
pub data Seat { hand: List<Order> = [], filled: List<Order> = [] }

pub spec fn copies(orders: [Order], recipe: Recipe) -> Int {
  orders.count(order => order.recipe == recipe)
}

pub spec fn Seat.copies(self, recipe: Recipe) -> Int {
  copies(@hand, recipe) + copies(@filled, recipe)
}

pub fn makes(touch: Touch, recipe: Recipe) -> Bool {
  touch.upper.filling == recipe.upper and touch.lower.filling == recipe.lower
}

pub fn Order.is_met_by(self, touches: [Touch]) -> Bool {
  claim result == any touch in touches {
    recipe_for(touch.upper.filling, touch.lower.filling) == @recipe
  }

  touches.any(touch => makes(touch, @recipe))
}

// The touch that would fill this order. If several would, it's the first in reading order.
pub fn Order.find_touch(self, touches: [Touch]) -> Touch? {
  claim (result is not none) == @is_met_by(touches)

  touches.first_where(touch => makes(touch, @recipe))
}

pub fn Seat.fill(edit self, touches: [Touch]) {
  claim @filled == old @filled + (old @hand).filter(order => order.is_met_by(touches))
  claim @hand == (old @hand).filter(order => not order.is_met_by(touches))
  claim every recipe: Recipe { @copies(recipe) == (old self).copies(recipe) }

  @filled.extend(@hand.filter(order => order.is_met_by(touches)))
  @hand.retain(order => not order.is_met_by(touches))
}

pub fn Seat.price_of(self, recipe: Recipe) -> Int? {
  claim (result is none) == (@copies(recipe) == 0)
  claim if result is some(price) {
    @hand.has(Order { recipe, price }) or @filled.has(Order { recipe, price })
  }

  (@hand + @filled).first_where(order => order.recipe == recipe)?.price
}
