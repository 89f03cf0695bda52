// Lemmas about finding a dish in the parcel, and paying for it.
part of slice

proof fn has_its_price(dish: Dish, game: Game) {
  require game.spectacle.on_record().has(dish)

  spec seat = game.seat_of(dish.owner)
  claim copies(seat.hand, dish.recipe) == 0 and copies(seat.filled, dish.recipe) == 1

  prove servings(game.spectacle.on_record(), dish.owner, dish.recipe) > 0
}

spec fn is_among(dish: Dish, tiles: [Tile]) -> Bool {
  rests_on(tiles, dish.upper, dish.lower) or rests_on(tiles, dish.lower, dish.upper)
}

proof fn is_somewhere(dish: Dish, game: Game) {
  require game.spectacle.on_record().has(dish)

  spec sheet = game.spectacle.board.sheet
  claim any square: Square {
    sheet.grid.has(square) and is_among(dish, sheet.tiles_at(square))
  }

  prove dish.is_whole_in(sheet)
}

proof fn lies_as_located(dish: Dish, game: Game, square: Square, tiles: [Tile]) {
  spec sheet = game.spectacle.board.sheet

  require game.spectacle.on_record().has(dish) and tiles == sheet.tiles_at(square)
  require is_among(dish, tiles)

  claim locate(dish.upper, dish.lower, tiles) is some(lie)
    and lie.is_upright == sheet.has_on(dish.upper, dish.lower)

  // No tile is in two places, so the dish can't lie another way up on some other square.
  prove tiles.count_of(dish.upper) > 0
  prove every other: Square {
    other == square or sheet.tiles_at(other).count_of(dish.upper) == 0
  }
}

proof fn adds_up(findings: [Finding], game: Game, player: Player) {
  spec dishes = game.spectacle.on_record()

  require is_permutation(findings.map(finding => finding.dish), dishes)
  require every finding in findings { finding.is_true_of(game) }

  spec own = findings.filter(finding => finding.dish.owner == player)
  spec filled = game.seat_of(player).filled
  claim own.sum(finding => finding.coins()) == filled.sum(order => owed(order, game))

  prove every order: Order {
    own.map(finding => finding.order()).count_of(order) == filled.count_of(order)
  } by {
    is_found_once(findings, game, player, order)
  }

  permutation_sum(own.map(finding => finding.order()), filled, order => owed(order, game))
  prove every finding in findings { finding.coins() == owed(finding.order(), game) } by {
    is_the_only_dish(finding.dish, game)
  }
}

proof fn is_the_only_dish(dish: Dish, game: Game) {
  spec dishes = game.spectacle.on_record()

  require dishes.has(dish)

  claim every other in dishes { other.recipe != dish.recipe or other == dish }

  prove dishes.count(other => other.recipe == dish.recipe)
    == servings(dishes, :guest, dish.recipe) + servings(dishes, :cook, dish.recipe)
  prove dishes.count(other => other.recipe == dish.recipe) <= 1
}

proof fn is_found_once(findings: [Finding], game: Game, player: Player, order: Order) {
  spec dishes = game.spectacle.on_record()

  require is_permutation(findings.map(finding => finding.dish), dishes)
  require every finding in findings { finding.is_true_of(game) }

  spec paid =
    findings.filter(finding => finding.dish.owner == player).map(finding => finding.order())
  spec filled = game.seat_of(player).filled
  claim paid.count_of(order) == filled.count_of(order)

  prove copies(paid, order.recipe)
    == servings(findings.map(finding => finding.dish), player, order.recipe)

  // So each recipe is paid as often as it was filled, and at the price that it was filled for.
  prove every each_paid in paid { filled.has(each_paid) }
  same_recipes_are_same_orders(paid, filled, order)
}

proof fn same_recipes_are_same_orders(paid: [Order], filled: [Order], order: Order) {
  require copies(paid, order.recipe) == copies(filled, order.recipe)
    and copies(filled, order.recipe) <= 1
  require every other in paid { filled.has(other) }
  claim paid.count_of(order) == filled.count_of(order)

  prove filled.count_of(order) <= copies(filled, order.recipe)
}

// `worth` is what the slicing pays, if it's told truly which dishes lie upside down.
pub proof fn is_paid_its_worth(
  game: Game,
  section: CrossSection,
  player: Player,
  upside_down: [Recipe],
) {
  require section == CrossSection(game)
  require every recipe: Recipe {
    upside_down.has(recipe) == any dish in game.spectacle.on_record() {
      dish.recipe == recipe and not game.spectacle.board.sheet.has_on(dish.upper, dish.lower)
    }
  }

  claim takings(section.findings, player) == due(game.seat_of(player).filled, upside_down)

  each_filled_order_is_paid_once(game, section, player)
  prove every order in game.seat_of(player).filled {
    owed(order, game) == if upside_down.has(order.recipe) { order.price / 2 } else { order.price }
  } by {
    prove copies(game.seat_of(player).filled, order.recipe) > 0
    prove servings(game.spectacle.on_record(), player, order.recipe) > 0
    prove every dish in game.spectacle.on_record() {
      every other in game.spectacle.on_record() { other.recipe != dish.recipe or other == dish }
    } by {
      is_the_only_dish(dish, game)
    }
  }
}
