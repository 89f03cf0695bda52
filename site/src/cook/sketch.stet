// A duel as the cook imagines it. It keeps only what affects the score, so that she can play
// thousands of them in a moment. The tests hold it to the real rules.
import ../rules/board { Move, Player, is_too_small }
import ../rules/game { Dish, Spectacle }
import ../rules/grid { Edge, Fold, Grid, Square, full_side }
import ../rules/menu { Filling }
import ../rules/seat { Order, Seat }
import ../rules/sheet { Sheet }
import ../rules/slice

// A square that has tiles in it.
pub data Heap {
  square: Square,
  top: Filling,
  bottom: Filling,
  has_dough_above: Bool,
  has_dough_below: Bool,
  // What the cook's lead would gain if this heap were turned over.
  swing: Int = 0,
}

// A guess at everything that's hidden.
pub data World { guest: Seat, cook: Seat, deck: List<Order> }

// An order in someone's hand.
pub data Wish { owner: Player, upper: Filling, lower: Filling, price: Int }

const square_count = full_side * full_side

pub type Sketch {
  pub readonly grid: Grid,
  pub readonly mover: Player,
  pub readonly oil: Edge,
  pub readonly heaps: List<Heap> = [],
  pub readonly wishes: List<Wish> = [],
  // The cook's coins less the guest's, if the parcel were sliced now.
  pub readonly lead: Int = 0,
  pub readonly next_oil: Edge,
  stock: List<Int>,
  deck: List<Order>,
  // For each square, the position of its heap in `heaps`.
  positions: [Int?; square_count] = [none; square_count],
}

// Turns a number of coins for this player into a change in the cook's lead, and back.
pub fn sign(player: Player) -> Int {
  if player == :cook { 1 } else { -1 }
}

pub fn Sketch.new(spectacle: Spectacle, world: World) -> Sketch {
  board = spectacle.board
  var sketch = Sketch {
    grid: board.sheet.grid,
    mover: board.mover,
    oil: board.oil else panic("a duel's oil is always known"),
    next_oil: board.next_oil else panic("a duel's oil is always foretold"),
    stock: Filling.all.map(filling => board.stock(filling)),
    deck: world.deck,
  }

  for order in world.guest.hand { sketch.wish_for(order, :guest) }
  for order in world.cook.hand { sketch.wish_for(order, :cook) }

  dishes = spectacle.dishes()
  for square in board.sheet.grid.squares() {
    sketch.copy_square(board.sheet, square, dishes, world)
  }

  sketch
}

fn Sketch.copy_square(edit self, sheet: Sheet, square: Square, dishes: [Dish], world: World) {
  tiles = sheet.tiles(square)
  highest = tiles.last() else return
  var swing = 0
  for dish in dishes {
    lie = slice.locate(dish.upper, dish.lower, tiles) else continue
    seat = if dish.owner == :cook { world.cook } else { world.guest }
    price = seat.price_of(dish.recipe) else panic("a dish was served without an order")
    coins = slice.payment(price, lie.is_upright)
    @lead += sign(dish.owner) * coins
    swing += sign(dish.owner) * (slice.payment(price, not lie.is_upright) - coins)
  }

  @drop(Heap {
    square,
    top: highest.filling,
    bottom: tiles[0].filling,
    has_dough_above: sheet.is_bare(square),
    has_dough_below: sheet.layers(square)[0] is :dough,
    swing,
  })
}

fn Sketch.wish_for(edit self, order: Order, owner: Player) {
  recipe = order.recipe
  @wishes.push(Wish { owner, upper: recipe.upper, lower: recipe.lower, price: order.price })
}

fn slot(square: Square) -> Int { square.row * full_side + square.column }

fn Sketch.heap_at(self, square: Square) -> read Heap? {
  if not @grid.has(square) { return none }
  @heaps[try @positions[slot(square)]]
}

pub fn Sketch.is_finished(self) -> Bool { is_too_small(@grid) }

pub fn Sketch.can_lay(self, filling: Filling, square: Square) -> Bool {
  @stock[Int(filling)] > 0
    and @grid.has(square)
    and @grid.distance(@oil, square) > 0
    and (@heap_at(square)?.has_dough_above else true)
}

// What a fold would add to the cook's lead, by filling orders and by turning dishes over.
pub data Gain { served: Int, turned: Int }

pub fn Sketch.gain(self, fold: Fold) -> Gain {
  var served = 0, turned = 0
  var granted: u32 = 0  // This has a bit for each wish, since an order is only filled once.
  for heap in @heaps {
    if not @grid.is_lifted(fold, heap.square) { continue }
    turned += heap.swing
    facing = @heap_at(@grid.mirror(fold, heap.square)) else continue
    index = @find_wish(heap.top, facing.top) else continue
    if (granted >> index) & 1 == 1 { continue }
    granted |= u32(1) << index
    served += sign(@wishes[index].owner) * @wishes[index].price
  }

  Gain { served, turned }
}

fn Sketch.find_wish(self, upper: Filling, lower: Filling) -> Int? {
  @wishes.find_where(wish => wish.upper == upper and wish.lower == lower)
}

pub fn Sketch.play(edit self, move: Move, warning: Edge) {
  match move {
    :lay(filling, square) => {
      @stock[Int(filling)] -= 1
      @drop(Heap {
        square,
        top: filling,
        bottom: filling,
        has_dough_above: false,
        has_dough_below: true,
      })
    }
    :fold(fold) => @fold(fold)
  }

  (@oil, @next_oil, @mover) = (@next_oil, warning, @mover.other())
}

fn Sketch.fold(edit self, fold: Fold) {
  flat = @grid
  var flap = List<Heap>()
  @grid = flat.folded(fold)
  @positions.fill(none)
  for heap in take @heaps.take() {
    // Whatever faces a heap across the crease covers it, even if that's only dough.
    has_dough_above = heap.has_dough_above or flat.has(flat.mirror(fold, heap.square))
    moved = Heap { ..heap, square: flat.destination(fold, heap.square), has_dough_above }
    if flat.is_lifted(fold, heap.square) { flap.push(moved) } else { @drop(moved) }
  }

  // The real rules give an order to its first touch in reading order.
  flap.sort_by(heap => slot(heap.square))
  var served = List<Player>()
  for heap in flap {
    if @serve(heap) is some(owner) { served.push(owner) }
    @lead += heap.swing
    @drop(heap.turned_over())
  }

  // The guest draws first.
  for owner in served.sorted_by(player => Int(player)) { @wish_for(@deck.pop() else break, owner) }
}

// Fills the order, if there is one, that this heap meets as it lands. Returns whose it was.
fn Sketch.serve(edit self, landing: Heap) -> Player? {
  position = try @positions[slot(landing.square)]
  wish = @wishes.remove(try @find_wish(landing.top, @heaps[position].top))
  @lead += sign(wish.owner) * wish.price
  @heaps[position].swing += sign(wish.owner) * (slice.payment(wish.price, false) - wish.price)
  wish.owner
}

fn Heap.turned_over(self) -> Heap {
  Heap {
    square: @square,
    top: @bottom,
    bottom: @top,
    has_dough_above: @has_dough_below,
    has_dough_below: @has_dough_above,
    swing: -@swing,
  }
}

// Puts a heap on its square, on top of any that's there.
fn Sketch.drop(edit self, take heap: Heap) {
  position = @positions[slot(heap.square)] else {
    @positions[slot(heap.square)] = @heaps.size
    @heaps.push(heap)
    return
  }

  edit below = @heaps[position]
  below.top = heap.top
  below.has_dough_above = heap.has_dough_above
  below.swing += heap.swing
}
