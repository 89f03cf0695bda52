// What a fold would mean to one player, from only what that player knows.
import ./game { Dish, Outlook, Spectacle }
import ./grid { Fold, Square }
import ./menu { Recipe, recipe_for }
import ./seat { Order }
import ./sheet { Touch }
import ./slice

// A touch is a risk if the rival could be holding its recipe.
pub type Verdict = fills(Order) | risk(Recipe) | nothing

pub data Meeting { touch: Touch, verdict: Verdict }

pub data PlacedDish { dish: Dish, square: Square, is_upright: Bool }

pub fn meetings(outlook: Outlook, fold: Fold) -> List<Meeting> {
  claim result.map(meeting => meeting.touch) == outlook.spectacle.board.sheet.touches(fold)

  touches = outlook.spectacle.board.sheet.touches(fold)
  touches.map(touch => Meeting { touch, verdict: judge(touch, touches, outlook) })
}

fn judge(touch: Touch, touches: [Touch], outlook: Outlook) -> Verdict {
  recipe = recipe_for(touch.upper.filling, touch.lower.filling) else return :nothing
  if outlook.seat.hand.first_where(held => held.recipe == recipe) is some(order) {
    return if order.find_touch(touches) == touch { :fills(order) } else { :nothing }
  }

  is_served = outlook.spectacle.dishes().any(dish => dish.recipe == recipe)
  if is_served { :nothing } else { :risk(recipe) }
}

// Finds each dish in the sheet. They're listed in the order they were served.
pub fn placed_dishes(spectacle: Spectacle) -> List<PlacedDish> {
  sheet = spectacle.board.sheet
  var placed = List<PlacedDish>()
  for dish in spectacle.dishes() {
    for square in sheet.grid.squares() {
      lie = slice.locate(dish, sheet.tiles(square)) else continue
      placed.push(PlacedDish { dish, square, is_upright: lie.is_upright })
    }
  }

  placed
}

pub fn turned_over(spectacle: Spectacle, fold: Fold) -> List<PlacedDish> {
  placed_dishes(spectacle)
    .filter(placed => spectacle.board.sheet.grid.is_lifted(fold, placed.square))
}
