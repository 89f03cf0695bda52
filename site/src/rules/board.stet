// All that both players can see, and the moves that it allows. No secret is kept in a Board.
import ./grid { Edge, Fold, Grid, Square }
import ./menu { Filling }
import ./sheet { Sheet }
import ./stack { Layer, Tile }

// A parcel of this many squares, or fewer, is too small to fold.
pub const parcel_area = 4

pub type Player = guest | cook
pub type Move = lay(Filling, Square) | fold(Fold)

pub data Board {
  sheet: Sheet,
  // The tiles that are still in the bowls.
  supply: List<Tile>,
  mover: Player,
  // The edge that's out of bounds on this turn, and the one that will be on the next. A duel
  // always has both. A trial soon runs past the forecast, and oil that's unknown forbids nothing.
  oil: Edge?,
  next_oil: Edge?,
}

pub fn Player.other(self) -> Player {
  claim result != self

  if self == :guest { :cook } else { :guest }
}

pub fn is_too_small(grid: Grid) -> Bool { grid.area() <= parcel_area }

pub fn Board.is_finished(self) -> Bool {
  claim result == (@sheet.grid.width * @sheet.grid.height <= 4)

  is_too_small(@sheet.grid)
}

pub fn Board.stock(self, filling: Filling) -> Int { @supply.count(tile => tile.filling == filling) }

pub fn Board.is_oily(self, square: Square) -> Bool {
  @oil is some(edge) and @sheet.grid.distance(edge, square) == 0
}

pub fn Board.is_open(self, square: Square) -> Bool {
  @sheet.grid.has(square) and @sheet.is_bare(square) and not @is_oily(square)
}

pub fn Board.allows(self, move: Move) -> Bool {
  if @is_finished() { return false }
  match move {
    :lay(filling, square) => @is_open(square) and @supply.any(tile => tile.filling == filling)
    :fold(fold) => @sheet.grid.has_crease(fold) and fold.edge != @oil
  }
}

pub fn Board.legal_folds(self) -> List<Fold> {
  claim every fold: Fold { result.has(fold) == @allows(:fold(fold)) }

  // There's always a legal move, wherever the oil is and even if the bowls are empty.
  claim result.is_empty() == @is_finished()

  @sheet.grid.folds().filter(fold => @allows(:fold(fold)))
}

// The first tile of this filling has gone from its bowl to the top of this square, and nothing else
// on the sheet or in the bowls has changed.
pub spec fn is_laid(before: Board, after: Board, filling: Filling, square: Square) -> Bool {
  some(:tile(laid)) = after.sheet.layers(square).last() else return false
  position = before.supply.find_where(tile => tile.filling == filling) else return false
  laid.filling == filling
    and laid == before.supply[position]
    and after.supply == before.supply[..position] + before.supply[position + 1..]
    and after.sheet.grid == before.sheet.grid
    and after.sheet.layers(square) == before.sheet.layers(square) + [Layer.tile(laid)]
    and every other: Square {
      other == square or after.sheet.layers(other) == before.sheet.layers(other)
    }
    and every tile: Tile {
      after.supply.count_of(tile) == before.supply.count_of(tile) - Int(tile == laid)
    }
}

// Makes a move. The oil then moves as was foretold, and `warning` is where it will go after that.
pub fn Board.play(edit self, move: Move, warning: Edge?) {
  require @allows(move)
  claim @oil == old @next_oil and @next_oil == warning
  claim @mover != old @mover
  claim if move is :fold(fold) {
    @sheet == (old @sheet).folded(fold) and @supply == old @supply
  }

  claim if move is :lay(filling, square) { is_laid(old self, self, filling, square) }
  claim if move is :lay(filling, _) {
    every bowl: Filling {
      @stock(bowl) == (old self).stock(bowl) - Int(bowl == filling)
    }
  }

  // Every move uses up a tile or some dough, so a duel can't go on forever.
  claim @supply.size + @sheet.grid.area() < old (@supply.size + @sheet.grid.area())

  match move {
    :lay(filling, square) => {
      position = @supply.find_where(tile => tile.filling == filling) else panic("an empty bowl")
      @sheet.lay(square, @supply.remove(position))
    }
    :fold(fold) => @sheet = @sheet.folded(fold)
  }

  @pass_turn(warning)
}

pub fn Board.pass_turn(edit self, warning: Edge?) {
  @oil = @next_oil
  @next_oil = warning
  @mover = @mover.other()
}

// Nobody can lift the oily edge, or lay a tile anywhere along it.
pub proof fn nobody_is_burned(board: Board, move: Move) {
  require board.allows(move)
  claim if move is :fold(fold) { fold.edge != board.oil }
  claim if move is :lay(_, square) and board.oil is some(edge) {
    match edge {
      :top => square.row > 0
      :right => square.column < board.sheet.grid.width - 1
      :bottom => square.row < board.sheet.grid.height - 1
      :left => square.column > 0
    }
  }
}

// A tile goes on dough, and comes from a bowl that has one. Apart from the oil, nothing else stops
// it, and nothing stops a fold along a crease.
pub proof fn only_the_rules_refuse_a_move(board: Board, move: Move) {
  spec grid = board.sheet.grid
  claim if board.is_finished() { not board.allows(move) }
  claim if not board.is_finished() and move is :lay(filling, square) {
    board.allows(move)
      == (board.stock(filling) > 0
        and board.sheet.layers(square).last() == Layer.dough
        and if board.oil is some(edge) { grid.distance(edge, square) > 0 })
  }

  claim if not board.is_finished() and move is :fold(fold) {
    length = if fold.edge is :left | :right { grid.width } else { grid.height }
    board.allows(move) == (fold.depth < length and fold.edge != board.oil)
  }
}
