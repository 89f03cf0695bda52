// Lemmas about how a move's dishes go on record.
part of game

proof fn is_served_as_listed(
  listed: [Recipe],
  recipe: Recipe,
  touches: [Touch],
  hand: [Order],
  owner: Player,
) {
  claim servings(listed.filter_map(it => dish_of(it, touches, hand, owner)), owner, recipe)
    == if dish_of(recipe, touches, hand, owner) is none { 0 } else { listed.count_of(recipe) }

  if listed.last() is some(last) {
    is_served_as_listed(listed[..listed.size - 1], recipe, touches, hand, owner)
  }
}

proof fn is_on_the_menu_once(recipe: Recipe) { claim Recipe.all.count_of(recipe) == 1 }

proof fn each_is_served_once(touches: [Touch], hand: [Order], owner: Player) {
  claim every recipe: Recipe {
    servings(Recipe.all.filter_map(it => dish_of(it, touches, hand, owner)), owner, recipe)
      == Int(dish_of(recipe, touches, hand, owner) is not none)
  } by {
    is_served_as_listed(Recipe.all, recipe, touches, hand, owner)
    is_on_the_menu_once(recipe)
  }
}

proof fn stays_on_record(before: Game, touches: [Touch], dishes: [Dish], guest: Seat, cook: Seat) {
  require dishes == before.spectacle.on_record() + before.served_by(touches)
  require guest.filled
    == before.guest.filled + before.guest.hand.filter(order => order.is_met_by(touches))
  require cook.filled
    == before.cook.filled + before.cook.hand.filter(order => order.is_met_by(touches))
  claim every recipe: Recipe {
    servings(dishes, :guest, recipe) == copies(guest.filled, recipe)
      and servings(dishes, :cook, recipe) == copies(cook.filled, recipe)
  } by {
    prove copies(before.guest.hand.filter(order => order.is_met_by(touches)), recipe)
      <= copies(before.guest.hand, recipe)
      <= 1
    prove copies(before.cook.hand.filter(order => order.is_met_by(touches)), recipe)
      <= copies(before.cook.hand, recipe)
      <= 1
    prove servings(before.served_by(touches), :guest, recipe)
      == copies(before.guest.hand.filter(order => order.is_met_by(touches)), recipe)
    prove servings(before.served_by(touches), :cook, recipe)
      == copies(before.cook.hand.filter(order => order.is_met_by(touches)), recipe)
  }
}

proof fn keeps_the_tiles(before: Board, move: Move, after: Board, dishes: [Dish]) {
  require before.allows(move)
  require match move {
    :lay(filling, square) => is_laid(before, after, filling, square)
    :fold(fold) => after.sheet == before.sheet.folded(fold) and after.supply == before.supply
  }

  require has_each_tile_once(before.sheet, before.supply)
  require every dish in dishes { dish.is_whole_in(before.sheet) }
  claim has_each_tile_once(after.sheet, after.supply)
  claim every dish in dishes { dish.is_whole_in(after.sheet) }

  match move {
    :lay(filling, square) => {
      moving.laying_copies_no_tile(before, after, filling, square)
      prove every dish in dishes { dish.is_whole_in(after.sheet) } by {
        moving.laying_parts_no_tiles(before, after, filling, square, dish.upper, dish.lower)
      }
    }
    :fold(fold) => {
      moving.folding_copies_no_tile(before.sheet, fold, after.sheet, before.supply)
      prove every dish in dishes { dish.is_whole_in(after.sheet) } by {
        moving.folding_parts_no_tiles(before.sheet, fold, after.sheet, dish.upper, dish.lower)
      }
    }
  }
}

proof fn serves_whole_dishes(before: Game, move: Move, after: Sheet) {
  spec board = before.spectacle.board

  require board.allows(move)
  require if move is :fold(fold) { after == board.sheet.folded(fold) }

  claim every dish in before.served_by(touches_of(board, move)) { dish.is_whole_in(after) }

  if move is :fold(fold) {
    prove every touch in touches_of(board, move) {
      are_touching(after, touch.upper, touch.lower)
    } by {
      moving.a_touch_comes_true(board.sheet, fold, after, touch)
    }
  }
}
