// A whole duel, with its secrets. The same seed and moves always give the same duel.
import random { Rng }
import ./board { Board, Move, Player, is_laid }
import ./deal
import ./menu { Recipe }
import ./seat { Order, Seat, makes }
import ./sheet { Touch }
import ./stack { Tile }

part proofs/secrecy

pub const hand_size = 3

// An order that has been filled. Its two tiles are somewhere in the sheet, one on the other.
pub data Dish { key recipe: Recipe, owner: Player, upper: Tile, lower: Tile }

pub data Turn { before: Board, move: Move, served: List<Dish> }

// What anyone in the crowd knows.
pub data Spectacle { board: Board, turns: List<Turn> = [] }

// What one player knows.
pub data Outlook { player: Player, spectacle: Spectacle, seat: Seat }

pub type Game {
  pub readonly spectacle: Spectacle,
  pub readonly guest: Seat,
  pub readonly cook: Seat,
  deck: List<Order>,
  rng: Rng,
}

pub fn Spectacle.dishes(self) -> List<Dish> { @turns.flat_map(turn => turn.served) }

pub fn Game.new(seed: Int) -> Game {
  var rng = random.new(seed)
  spectacle = Spectacle { board: deal.opening_board(edit rng) }
  deck = deal.deck(edit rng)
  var game = Game { spectacle, guest: Seat {}, cook: Seat {}, deck, rng }
  game.draw_orders()
  game
}

// Returns false if the move isn't allowed. A fold fills both players' orders, whoever makes it.
pub fn Game.play(edit self, move: Move) -> Bool {
  spec foretold = touches_of(old @spectacle.board, move)
  claim result == (old @spectacle.board).allows(move)
  claim if not result { identical(self, old self) }
  claim if result and move is :fold(fold) {
    @spectacle.board.sheet == (old @spectacle.board.sheet).folded(fold)
      and @spectacle.board.supply == old @spectacle.board.supply
  }

  claim if result and move is :lay(filling, square) {
    is_laid(old @spectacle.board, @spectacle.board, filling, square)
  }

  claim if move is :lay(_, _) {
    @guest.filled == old @guest.filled and @cook.filled == old @cook.filled
  }

  claim if result { @spectacle.board.mover != old @spectacle.board.mover }
  claim if result { @spectacle.board.next_oil != @spectacle.board.oil }
  claim if result { @spectacle.board.oil == old @spectacle.board.next_oil }
  claim if result {
    @guest.filled
      == old @guest.filled + (old @guest.hand).filter(order => order.is_met_by(foretold))
  }

  claim if result {
    @cook.filled == old @cook.filled + (old @cook.hand).filter(order => order.is_met_by(foretold))
  }

  if not @spectacle.board.allows(move) { return false }
  touches = touches_of(@spectacle.board, move)
  served = @served_by(touches)
  @spectacle.turns.push(Turn { before: @spectacle.board, move, served })
  @spectacle.board.play(move, deal.edge_after(@spectacle.board.next_oil, edit @rng))
  @guest.fill(touches)
  @cook.fill(touches)
  @draw_orders()
  true
}

fn touches_of(board: Board, move: Move) -> List<Touch> {
  claim if move is :fold(fold) { result == board.sheet.touches(fold) } else { result.is_empty() }

  match move {
    :lay(_, _) => []
    :fold(fold) => board.sheet.touches(fold)
  }
}

fn Game.served_by(self, touches: [Touch]) -> List<Dish> {
  dishes_from(touches, @guest.hand, :guest) + dishes_from(touches, @cook.hand, :cook)
}

// Dishes are listed as on the menu. Listing them as in the hand would tell which was drawn first,
// and so hint at their prices.
fn dishes_from(touches: [Touch], hand: [Order], owner: Player) -> List<Dish> {
  Recipe.all.filter_map(recipe => dish_of(recipe, touches, hand, owner))
}

fn dish_of(recipe: Recipe, touches: [Touch], hand: [Order], owner: Player) -> Dish? {
  order = try hand.first_where(held => held.recipe == recipe)
  touch = try order.find_touch(touches)
  Dish { recipe, owner, upper: touch.upper, lower: touch.lower }
}

fn Game.draw_orders(edit self) {
  top_up(edit @guest.hand, edit @deck)
  top_up(edit @cook.hand, edit @deck)
}

fn top_up(edit hand: List<Order>, edit deck: List<Order>) {
  while hand.size < hand_size { hand.push(deck.pop() else return) }
}

pub fn Game.outlook(self, player: Player) -> Outlook {
  claim result.player == player and identical(result.spectacle, @spectacle)
  claim if player == :guest { result.seat == @guest } else { result.seat == @cook }

  Outlook { player, spectacle: @spectacle, seat: if player == :guest { @guest } else { @cook } }
}
