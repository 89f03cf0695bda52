// A whole duel, with its secrets. The same seed and moves always give the same duel.
import random { Rng }
import ./board { Board, Move, Player, is_laid }
import ./deal
import ./menu { Recipe }
import ./proofs/moving { are_touching, has_each_tile_once }
import ./seat { Order, Seat, copies, makes }
import ./sheet { Sheet, Touch }
import ./stack { Tile }

part proofs/drawing
part proofs/secrecy
part proofs/serving

pub const hand_size = 3

// Anyone can count what's left to draw: both hands were dealt, and each dish took one more order.
pub fn deck_size_after(dishes: Int) -> Int { max(Recipe.all.size - 2 * hand_size - dishes, 0) }

// An order that has been filled. Its two tiles are somewhere in the sheet, one on the other.
pub data Dish { key recipe: Recipe, owner: Player, upper: Tile, lower: Tile }

pub data Turn { before: Board, move: Move, served: List<Dish> }

// What anyone in the crowd knows.
pub data Spectacle { board: Board, turns: List<Turn> = [] }

// What one player knows.
pub data Outlook { player: Player, spectacle: Spectacle, seat: Seat }

pub type Game {
  pub readonly spectacle: Spectacle,
  pub readonly guest: Seat,
  pub readonly cook: Seat,
  deck: List<Order>,
  rng: Rng,
}
  // No recipe is ordered twice.
  claim every recipe: Recipe {
    copies(@deck, recipe) + @guest.copies(recipe) + @cook.copies(recipe) <= 1
  }
  // Each filled order is on record as one dish of its owner's, and there's no other dish.
  claim every recipe: Recipe {
    servings(@spectacle.on_record(), :guest, recipe) == copies(@guest.filled, recipe)
      and servings(@spectacle.on_record(), :cook, recipe) == copies(@cook.filled, recipe)
  }
  // The oil is always at one edge, and foretold at one.
  claim @spectacle.board.oil is not none and @spectacle.board.next_oil is not none
  // No tile is in two places.
  claim has_each_tile_once(@spectacle.board.sheet, @spectacle.board.supply)
  // A dish is its recipe's two fillings, and they never come apart.
  claim every dish in @spectacle.on_record() { dish.is_whole_in(@spectacle.board.sheet) }

pub spec fn Dish.is_whole_in(self, sheet: Sheet) -> Bool {
  @upper.filling == @recipe.upper
    and @lower.filling == @recipe.lower
    and are_touching(sheet, @upper, @lower)
}

pub spec fn servings(dishes: [Dish], owner: Player, recipe: Recipe) -> Int {
  dishes.count(dish => dish.owner == owner and dish.recipe == recipe)
}

pub spec fn Spectacle.on_record(self) -> [Dish] { @turns.flat_map(turn => turn.served) }

pub fn Spectacle.dishes(self) -> List<Dish> {
  claim result == @on_record()

  @turns.flat_map(turn => turn.served)
}

fn Spectacle.record(edit self, move: Move, take served: List<Dish>) {
  claim @on_record() == (old self).on_record() + old served
  claim @turns.size == old @turns.size + 1 and @turns[..old @turns.size] == old @turns
  claim @turns.last() is some(turn) and turn.before == @board and turn.move == move
  claim @turns.last() is some(turn) and turn.served == old served

  @turns.push(Turn { before: @board, move, served })
}

pub fn Game.new(seed: Int) -> Game {
  claim result.spectacle.turns.is_empty() and result.spectacle.board.mover == :guest
  claim not result.spectacle.board.is_finished()

  var rng = random.new(seed)
  spectacle = Spectacle { board: deal.opening_board(edit rng) }
  deck = deal.deck(edit rng)
  var game = Game { spectacle, guest: Seat {}, cook: Seat {}, deck, rng }
  game.draw_orders()
  game
}

// Returns false if the move isn't allowed. A fold fills both players' orders, whoever makes it.
pub fn Game.play(edit self, move: Move) -> Bool {
  spec foretold = touches_of(old @spectacle.board, move)
  claim result == (old @spectacle.board).allows(move)
  claim if not result { identical(self, old self) }
  claim if result and move is :fold(fold) {
    @spectacle.board.sheet == (old @spectacle.board.sheet).folded(fold)
      and @spectacle.board.supply == old @spectacle.board.supply
  }

  claim if result and move is :lay(filling, square) {
    is_laid(old @spectacle.board, @spectacle.board, filling, square)
  }

  claim if result { @spectacle.board.mover != old @spectacle.board.mover }
  claim if result { @spectacle.board.next_oil != @spectacle.board.oil }
  claim if result { @spectacle.board.oil == old @spectacle.board.next_oil }
  claim if result {
    @guest.filled
      == old @guest.filled + (old @guest.hand).filter(order => order.is_met_by(foretold))
  }

  claim if result {
    @cook.filled == old @cook.filled + (old @cook.hand).filter(order => order.is_met_by(foretold))
  }

  // The move goes on record, and the earlier turns stay as they were.
  claim if result {
    @spectacle.turns.last() is some(turn)
      and turn.before == old @spectacle.board
      and turn.move == move
      and turn.served == (old self).served_by(foretold)
      and @spectacle.turns[..@spectacle.turns.size - 1] == old @spectacle.turns
  }

  spec guest_kept = (old @guest.hand).filter(order => not order.is_met_by(foretold))
  spec cook_kept = (old @cook.hand).filter(order => not order.is_met_by(foretold))
  claim if result { @has_drawn(guest_kept, cook_kept, old @deck) }

  if not @spectacle.board.allows(move) { return false }
  touches = touches_of(@spectacle.board, move)
  served = @served_by(touches)
  next_oil = @spectacle.board.next_oil else panic("a duel's oil is always foretold")
  @spectacle.record(move, served)
  @spectacle.board.play(move, deal.edge_after(next_oil, edit @rng))
  @guest.fill(touches)
  @cook.fill(touches)
  proof keeps_the_tiles(old @spectacle.board, move, @spectacle.board, (old @spectacle).on_record())
  proof serves_whole_dishes(old self, move, @spectacle.board.sheet)
  proof stays_on_record(old self, touches, @spectacle.on_record(), @guest, @cook)

  @draw_orders()
  true
}

pub fn touches_of(board: Board, move: Move) -> List<Touch> {
  claim if move is :fold(fold) { result == board.sheet.touches(fold) } else { result.is_empty() }

  match move {
    :lay(_, _) => []
    :fold(fold) => board.sheet.touches(fold)
  }
}

fn Game.served_by(self, touches: [Touch]) -> List<Dish> {
  dishes_from(touches, @guest.hand, :guest) + dishes_from(touches, @cook.hand, :cook)
}

// Dishes are listed as on the menu. Listing them as in the hand would tell which was drawn first,
// and so hint at their prices.
pub fn dishes_from(touches: [Touch], hand: [Order], owner: Player) -> List<Dish> {
  claim every recipe: Recipe {
    servings(result, owner, recipe)
        == Int(copies(hand.filter(order => order.is_met_by(touches)), recipe) > 0)
      and servings(result, owner.other(), recipe) == 0
  }

  claim every dish in result {
    any touch in touches {
      makes(touch, dish.recipe) and touch.upper == dish.upper and touch.lower == dish.lower
    }
  }

  proof each_is_served_once(touches, hand, owner)
  Recipe.all.filter_map(recipe => dish_of(recipe, touches, hand, owner))
}

fn dish_of(recipe: Recipe, touches: [Touch], hand: [Order], owner: Player) -> Dish? {
  claim (result is not none) == (copies(hand.filter(order => order.is_met_by(touches)), recipe) > 0)

  order = try hand.first_where(held => held.recipe == recipe)
  touch = try order.find_touch(touches)
  Dish { recipe, owner, upper: touch.upper, lower: touch.lower }
}

fn Game.draw_orders(edit self) {
  claim identical(@spectacle, old @spectacle) and identical(@rng, old @rng)
  claim @guest.filled == old @guest.filled and @cook.filled == old @cook.filled
  claim @has_drawn(old @guest.hand, old @cook.hand, old @deck)

  top_up(edit @guest.hand, edit @deck)
  top_up(edit @cook.hand, edit @deck)
}

// Each player has kept these orders and then drawn, the guest first, from the end of this deck.
spec fn Game.has_drawn(self, guest_kept: [Order], cook_kept: [Order], deck: [Order]) -> Bool {
  guest_drawn = drawn(guest_kept, deck)
  rest = deck[..deck.size - guest_drawn.size]
  cook_drawn = drawn(cook_kept, rest)
  @guest.hand == guest_kept + guest_drawn
    and @cook.hand == cook_kept + cook_drawn
    and @deck == rest[..rest.size - cook_drawn.size]
}

// The orders that bring a hand back up to three, or as near as the deck allows.
spec fn drawn(hand: [Order], deck: [Order]) -> [Order] {
  deck[deck.size - min(max(3 - hand.size, 0), deck.size)..].reversed()
}

fn top_up(edit hand: List<Order>, edit deck: List<Order>) {
  claim hand == old hand + drawn(old hand, old deck)
  claim deck == (old deck)[..old deck.size - drawn(old hand, old deck).size]
  claim every recipe: Recipe {
    copies(hand, recipe) + copies(deck, recipe)
      == copies(old hand, recipe) + copies(old deck, recipe)
  }

  while hand.size < hand_size { hand.push(deck.pop() else return) }
}

pub fn Game.seat_of(self, player: Player) -> read Seat {
  claim if player == :guest { result == @guest } else { result == @cook }

  if player == :guest { @guest } else { @cook }
}

pub fn Game.outlook(self, player: Player) -> Outlook {
  claim result.player == player and identical(result.spectacle, @spectacle)
  claim if player == :guest { result.seat == @guest } else { result.seat == @cook }

  Outlook { player, spectacle: @spectacle, seat: @seat_of(player) }
}
