// Lemmas about how a move's dishes go on record.
part of game

proof fn is_served_as_listed(
  listed: [Recipe],
  recipe: Recipe,
  touches: [Touch],
  hand: [Order],
  owner: Player,
) {
  claim servings(listed.filter_map(it => dish_of(it, touches, hand, owner)), owner, recipe)
    == if dish_of(recipe, touches, hand, owner) is none { 0 } else { listed.count_of(recipe) }

  if listed.last() is some(last) {
    is_served_as_listed(listed[..listed.size - 1], recipe, touches, hand, owner)
    prove listed == listed[..listed.size - 1] + [last]
  }
}

proof fn is_on_the_menu_once(recipe: Recipe) { claim Recipe.all.count_of(recipe) == 1 }

proof fn each_is_served_once(touches: [Touch], hand: [Order], owner: Player) {
  claim every recipe: Recipe {
    servings(Recipe.all.filter_map(it => dish_of(it, touches, hand, owner)), owner, recipe)
      == Int(dish_of(recipe, touches, hand, owner) is not none)
  } by {
    is_served_as_listed(Recipe.all, recipe, touches, hand, owner)
    is_on_the_menu_once(recipe)
  }
}

proof fn stays_on_record(before: Game, touches: [Touch], dishes: [Dish], guest: Seat, cook: Seat) {
  require dishes == before.spectacle.on_record() + before.served_by(touches)
  require guest.filled
    == before.guest.filled + before.guest.hand.filter(order => order.is_met_by(touches))
  require cook.filled
    == before.cook.filled + before.cook.hand.filter(order => order.is_met_by(touches))
  claim every recipe: Recipe {
    servings(dishes, :guest, recipe) == copies(guest.filled, recipe)
      and servings(dishes, :cook, recipe) == copies(cook.filled, recipe)
  } by {
    prove copies(before.guest.hand.filter(order => order.is_met_by(touches)), recipe)
      <= copies(before.guest.hand, recipe)
      <= 1
    prove copies(before.cook.hand.filter(order => order.is_met_by(touches)), recipe)
      <= copies(before.cook.hand, recipe)
      <= 1
    prove servings(before.served_by(touches), :guest, recipe)
      == copies(before.guest.hand.filter(order => order.is_met_by(touches)), recipe)
    prove servings(before.served_by(touches), :cook, recipe)
      == copies(before.cook.hand.filter(order => order.is_met_by(touches)), recipe)
  }
}
