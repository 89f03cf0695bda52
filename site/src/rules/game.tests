import ./duels { random_duel, staged }
import ./notation { written_move }

// A duel's deck is private, so these two helpers can't be with the rest in duels.tests.
pub fn assembled(
  board: Board,
  guest_hand: List<Order>,
  cook_hand: List<Order>,
  deck: List<Order>,
) -> Game {
  Game {
    spectacle: Spectacle { board },
    guest: Seat { hand: guest_hand },
    cook: Seat { hand: cook_hand },
    deck,
    rng: random.new(0),
  }
}

pub fn undealt(game: Game) -> List<Order> { game.deck }

const classic = Order { recipe: :classic, price: 6 }
const hidden_sun = Order { recipe: :hidden_sun, price: 8 }
const forodhani = Order { recipe: :forodhani, price: 4 }

fn served(game: Game) -> List<(Player, Recipe)> {
  game.spectacle.dishes().map(dish => (dish.owner, dish.recipe))
}

test "the direction of a fold decides which order it fills" {
  var rightward = staged(["e..m", "...."], [classic], [hidden_sun])
  var leftward = copy rightward
  expect rightward.play(written_move("left 2"))
  expect leftward.play(written_move("right 2"))
  expect served(rightward) == [(:guest, :classic)]
  expect served(leftward) == [(:cook, :hidden_sun)]
}

test "one fold can fill orders for both players, each only once, and they draw while the deck lasts" {
  var game = staged(["e..m", ".bc.", ".em."], [classic], [forodhani])
  expect game.play(written_move("left 2"))
  expect served(game) == [(:guest, :classic), (:cook, :forodhani)]
  expect game.guest.filled == [classic] and game.cook.filled == [forodhani]
  expect game.guest.hand.map(order => order.recipe) == [:eclipse] and game.cook.hand.is_empty()
}

test "a turn's dishes don't give away the order of either hand" {
  orders: List<Order> = each([classic, forodhani], [forodhani, classic])
  owner = each(Player.guest, :cook)
  rows = [".bc.", "e..m"]
  var game = if owner == :guest { staged(rows, orders, []) } else { staged(rows, [], orders) }
  expect game.play(written_move("left 2"))
  expect served(game) == [(owner, :classic), (owner, :forodhani)]
}

test "laying a tile over a buried one fills no order" {
  var game = staged(["m...", "...."], [classic], [])
  expect game.play(written_move("left 1"))
  expect game.play(written_move("egg on A1"))
  expect served(game).is_empty()
}

test "the deal is fair, and the first fold can't make anything touch" (seed: u32) {
  game = Game(seed)
  sheet = game.spectacle.board.sheet
  expect game.guest.hand.map(order => order.price).sorted() == [4, 6, 8]
  expect game.cook.hand.map(order => order.price).sorted() == [4, 6, 8]
  expect sheet.grid.squares().sum(square => sheet.tiles(square).size) == 6
  expect sheet.grid.folds().all(fold => sheet.touches(fold).is_empty())
}

test "a duel neither loses nor repeats an order, a tile or a square of dough" (seed: u32) {
  game = random_duel(seed)
  orders = game.deck + game.guest.hand + game.guest.filled + game.cook.hand + game.cook.filled
  expect orders.map(order => Int(order.recipe)).sorted() == List.filled_by(18, i => i)

  board = game.spectacle.board
  layers = board.sheet.grid.squares().flat_map(square => board.sheet.layers(square).list())
  tiles = layers.filter_map(layer => layer.as_tile()) + board.supply
  expect tiles.map(tile => tile.id).sorted() == List.filled_by(30, i => i)
  expect layers.count(layer => layer is :dough) == 64
}

// Reverses a player's hand and changes its prices. Each order in it that no fold of the finished
// duel would meet is replaced by another of those.
fn disguise(edit game: Game, player: Player, finished: Game) {
  touches = finished.spectacle.turns.flat_map(turn => touches_of(turn.before, turn.move))
  edit hand = if player == :guest { game.guest.hand } else { game.cook.hand }
  hand.reverse()
  for index, edit order in hand {
    order.price += 2
    if index >= finished.deck.size { continue }
    edit spare = game.deck[index]
    if not order.is_met_by(touches) and not spare.is_met_by(touches) {
      (order.recipe, spare.recipe) = (spare.recipe, order.recipe)
    }
  }
}

test "a whole duel looks the same to a player, whatever the other one keeps secret" (
  seed: u32,
  player: Player,
) {
  finished = random_duel(seed)
  var real = Game(seed), disguised = Game(seed)
  disguise(edit disguised, player.other(), finished)
  expect disguised.outlook(player.other()) != real.outlook(player.other())
  for turn in finished.spectacle.turns {
    expect real.play(turn.move) and disguised.play(turn.move)
    expect disguised.outlook(player) == real.outlook(player)
  }
}
