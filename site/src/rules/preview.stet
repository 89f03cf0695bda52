// What a fold would mean to one player, from only what that player knows.
import ./board { Player }
import ./game { Game, Outlook, Spectacle, servings }
import ./grid { Fold, Grid, Square }
import ./menu { Recipe, recipe_for }
import ./seat { Order, copies, makes }
import ./sheet { Sheet, Touch }
import ./slice
import ./stack { Tile }

// A touch is a risk if the rival could be holding its recipe.
pub type Verdict = fills(Order) | risk(Recipe) | nothing

pub data Meeting { touch: Touch, verdict: Verdict }

// A dish as it lies in the sheet. One with no owner is a trial's maybe dish.
pub data PlacedDish { key recipe: Recipe, owner: Player?, square: Square, is_upright: Bool }

pub fn meetings(outlook: Outlook, fold: Fold) -> List<Meeting> {
  claim result.map(meeting => meeting.touch) == outlook.spectacle.board.sheet.touches(fold)

  // It promises only orders that the fold will fill, and leaves none of those out.
  claim every meeting in result {
    if meeting.verdict is :fills(order) {
      outlook.seat.hand.has(order) and makes(meeting.touch, order.recipe)
    }
  }

  claim every order in outlook.seat.hand {
    if order.is_met_by(outlook.spectacle.board.sheet.touches(fold)) {
      any meeting in result {
        meeting.verdict is :fills(named) and named.recipe == order.recipe
      }
    }
  }

  // It warns of just the recipes that the player can't account for.
  claim every meeting in result {
    every recipe: Recipe {
      (meeting.verdict == :risk(recipe))
        == (makes(meeting.touch, recipe) and is_unseen(recipe, outlook))
    }
  }

  touches = outlook.spectacle.board.sheet.touches(fold)
  touches.map(touch => Meeting { touch, verdict: judge(touch, touches, outlook) })
}

spec fn is_unseen(recipe: Recipe, outlook: Outlook) -> Bool {
  outlook.seat.hand.all(order => order.recipe != recipe)
    and outlook.spectacle.on_record().all(dish => dish.recipe != recipe)
}

// Nobody fills a rival's order without having been warned of it.
pub proof fn no_gift_is_a_surprise(game: Game, player: Player, fold: Fold, order: Order) {
  require game.seat_of(player.other()).hand.has(order)
  require order.is_met_by(game.spectacle.board.sheet.touches(fold))
  claim any meeting in meetings(game.outlook(player), fold) {
    meeting.verdict == :risk(order.recipe)
  }

  prove copies(game.seat_of(player.other()).hand, order.recipe) > 0
  prove every owner: Player {
    servings(game.spectacle.on_record(), owner, order.recipe) == 0
  }

  prove is_unseen(order.recipe, game.outlook(player))
}

fn judge(touch: Touch, touches: [Touch], outlook: Outlook) -> Verdict {
  recipe = recipe_for(touch.upper.filling, touch.lower.filling) else return :nothing
  if outlook.seat.hand.first_where(held => held.recipe == recipe) is some(order) {
    return if order.find_touch(touches) == touch { :fills(order) } else { :nothing }
  }

  is_served = outlook.spectacle.dishes().any(dish => dish.recipe == recipe)
  if is_served { :nothing } else { :risk(recipe) }
}

// Finds each served dish in the sheet. They're listed in the order they were served.
pub fn placed_dishes(spectacle: Spectacle) -> List<PlacedDish> {
  sheet = spectacle.board.sheet
  spectacle.dishes().map(dish => place(dish.recipe, dish.owner, dish.upper, dish.lower, sheet))
}

pub fn place(recipe: Recipe, owner: Player?, upper: Tile, lower: Tile, sheet: Sheet) -> PlacedDish {
  for square in sheet.grid.squares() {
    lie = slice.locate(upper, lower, sheet.tiles(square)) else continue
    return PlacedDish { recipe, owner, square, is_upright: lie.is_upright }
  }

  panic("a dish was lost")
}

pub fn turned_over(dishes: [PlacedDish], grid: Grid, fold: Fold) -> List<PlacedDish> {
  dishes.filter(dish => grid.is_lifted(fold, dish.square))
}
