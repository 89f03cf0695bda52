// Slices the parcel open, and scores it layer by layer.
import ./board { Player }
import ./game { Dish, Game, servings }
import ./grid { Square }
import ./menu { Filling, Recipe }
import ./seat { Order, copies }
import ./sheet { Sheet }
import ./stack { Tile, rests_on }

part proofs/paying

// Each square of the parcel is a column of the slice. Layers are counted from 1, at the top.
pub data Morsel { column: Int, layer: Int, filling: Filling }

// A dish is found at the deeper of its two layers.
pub data Finding { dish: Dish, column: Int, layer: Int, is_upright: Bool, price: Int }

pub data CrossSection { columns: Int, layers: Int, morsels: List<Morsel>, findings: List<Finding> }

// Where a dish lies among a square's tiles. `height` is the position of the one that's underneath.
pub data Lie { height: Int, is_upright: Bool }

// Finds the dish that was served with `upper` on `lower`, if it's among these tiles.
pub fn locate(upper: Tile, lower: Tile, tiles: [Tile]) -> Lie? {
  claim (result is not none) == (rests_on(tiles, upper, lower) or rests_on(tiles, lower, upper))
  claim if result is some(lie) { lie.is_upright == rests_on(tiles, upper, lower) }

  if find_pair(upper, lower, tiles) is some(height) { return Lie { height, is_upright: true } }
  Lie { height: try find_pair(lower, upper, tiles), is_upright: false }
}

// The position of `below`, if `above` rests on it.
fn find_pair(above: Tile, below: Tile, tiles: [Tile]) -> Int? {
  claim (result is not none) == rests_on(tiles, above, below)

  for height in 1..tiles.size {
    if tiles[height - 1] == below and tiles[height] == above { return height - 1 }
  }

  none
}

// A customer pays half for a dish that later folds have left upside down.
pub fn payment(price: Int, is_upright: Bool) -> Int {
  claim if is_upright { result == price } else { result == price / 2 }

  // Turning a dish over always costs its owner something, but never everything.
  claim if price >= 2 { 0 < result <= price and (result == price) == is_upright }

  if is_upright { price } else { price / 2 }
}

pub fn Finding.coins(self) -> Int { payment(@price, @is_upright) }

spec fn Finding.order(self) -> Order { Order { recipe: @dish.recipe, price: @price } }

// It has the price that its owner was offered, and says truly which way up the dish is.
spec fn Finding.is_true_of(self, game: Game) -> Bool {
  game.seat_of(@dish.owner).filled.has(@order())
    and @is_upright == game.spectacle.board.sheet.has_on(@dish.upper, @dish.lower)
}

pub fn CrossSection.new(game: Game) -> CrossSection {
  // Every dish is found just once, and they're read out from the top down.
  claim is_permutation(result.findings.map(finding => finding.dish), game.spectacle.on_record())
  claim every finding in result.findings { finding.is_true_of(game) }
  claim every i in 1..result.findings.size {
    result.findings[i - 1].layer <= result.findings[i].layer
  }

  sheet = game.spectacle.board.sheet
  stacks = sheet.grid.squares().map(square => sheet.tiles(square))
  layers = stacks.map(tiles => tiles.size).max() else 0
  var morsels = List<Morsel>()
  for column, tiles in stacks {
    for height, tile in tiles {
      morsels.push(Morsel { column, layer: deepest(tiles, layers) - height, filling: tile.filling })
    }
  }

  var findings =
    game.spectacle.dishes().map(dish => find(dish, game, layers) else panic("a dish was lost"))
  spec unsorted = findings
  prove unsorted.map(finding => finding.dish) == game.spectacle.on_record()
  findings.sort_by(finding => (finding.layer, finding.column))
  CrossSection { columns: stacks.size, layers, morsels, findings }
}

// The dough puffs up around a short stack, which leaves it in the middle of the parcel.
fn deepest(tiles: [Tile], layers: Int) -> Int { (layers + tiles.size + 1) / 2 }

// The result is optional so that its claim can say that the search never fails.
fn find(dish: Dish, game: Game, layers: Int) -> Finding? {
  proved require game.spectacle.on_record().has(dish)
  claim result is some(finding) and finding.dish == dish and finding.is_true_of(game)

  sheet = game.spectacle.board.sheet
  proof has_its_price(dish, game)
  price = try game.seat_of(dish.owner).price_of(dish.recipe)
  squares = sheet.grid.squares()
  proof is_somewhere(dish, game)
  for column, square in squares {
    invariant every passed in squares[..column] { not is_among(dish, sheet.tiles_at(passed)) }

    tiles = sheet.tiles(square)
    Lie { height, is_upright } = locate(dish.upper, dish.lower, tiles) else continue
    proof lies_as_located(dish, game, square, tiles)
    return Finding { dish, column, layer: deepest(tiles, layers) - height, is_upright, price }
  }

  none
}

pub fn takings(findings: [Finding], player: Player) -> Int {
  findings.filter(finding => finding.dish.owner == player).sum(finding => finding.coins())
}

// The recipes of those dishes that lie upside down in this sheet.
pub fn overturned(dishes: [Dish], sheet: Sheet) -> List<Recipe> {
  claim every recipe: Recipe {
    result.has(recipe) == any dish in dishes {
      dish.recipe == recipe and not sheet.has_on(dish.upper, dish.lower)
    }
  }

  dishes.filter(dish => not is_found_upright(dish, sheet)).map(dish => dish.recipe)
}

fn is_found_upright(dish: Dish, sheet: Sheet) -> Bool {
  claim result == sheet.has_on(dish.upper, dish.lower)

  sheet.grid.squares()
    .any(square => locate(dish.upper, dish.lower, sheet.tiles(square))?.is_upright == true)
}

// What these filled orders would pay, if those recipes ended upside down.
pub fn worth(filled: [Order], upside_down: [Recipe]) -> Int {
  claim result == due(filled, upside_down)

  filled.sum(order => payment(order.price, not upside_down.has(order.recipe)))
}

pub spec fn due(filled: [Order], upside_down: [Recipe]) -> Int {
  filled.sum(order => if upside_down.has(order.recipe) { order.price / 2 } else { order.price })
}

// What a customer owes for a filled order, going only by how its two tiles lie in the sheet.
spec fn owed(order: Order, game: Game) -> Int {
  is_upright = any dish in game.spectacle.on_record() {
    dish.recipe == order.recipe and game.spectacle.board.sheet.has_on(dish.upper, dish.lower)
  }

  if is_upright { order.price } else { order.price / 2 }
}

// A player is paid once for each order that they've filled, and for nothing else.
pub proof fn each_filled_order_is_paid_once(game: Game, section: CrossSection, player: Player) {
  require section == CrossSection(game)
  claim takings(section.findings, player)
    == game.seat_of(player).filled.sum(order => owed(order, game))

  adds_up(section.findings, game, player)
}

// Returns none for a tie.
pub fn CrossSection.winner(self) -> Player? {
  claim every player: Player {
    (result == player) == (takings(@findings, player) > takings(@findings, player.other()))
  }

  (guest, cook) = (takings(@findings, :guest), takings(@findings, :cook))
  if guest > cook { :guest } else if cook > guest { :cook } else { none }
}
