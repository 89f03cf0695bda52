// The geometry of a fold: which squares are lifted, and where they come down.

// The sheet starts with this many squares along each side.
pub const full_side = 8

pub type Side = Int where 1 <= it <= full_side
pub type Edge = top | right | bottom | left

// Squares are counted from 0, starting at the top left corner.
pub data Square { column: Int, row: Int }
pub data Grid { width: Side, height: Side }

// A fold lifts an edge, and `depth` rows or columns with it. Those are its flap.
pub data Fold { edge: Edge, depth: Side }

pub fn Edge.opposite(self) -> Edge {
  match self {
    :top => :bottom
    :right => :left
    :bottom => :top
    :left => :right
  }
}

pub fn Edge.is_sideways(self) -> Bool { self is :left | :right }

pub fn Grid.area(self) -> Int { @width * @height }

pub fn Grid.has(self, square: Square) -> Bool {
  0 <= square.column < @width and 0 <= square.row < @height
}

// Lists the squares in reading order.
pub fn Grid.squares(self) -> List<Square> {
  claim every square: Square { result.has(square) == @has(square) }

  var squares = List<Square>()
  for row in 0..@height {
    for column in 0..@width { squares.push(Square { column, row }) }
  }

  squares
}

// The number of squares from this edge to the opposite one.
pub fn Grid.span(self, edge: Edge) -> Side {
  if edge.is_sideways() { @width } else { @height }
}

// The number of squares that lie between this one and the edge.
pub fn Grid.distance(self, edge: Edge, square: Square) -> Int {
  match edge {
    :top => square.row
    :right => @width - 1 - square.column
    :bottom => @height - 1 - square.row
    :left => square.column
  }
}

// Slides a square along its row or column until it's at this distance from the edge.
pub fn Grid.slide(self, square: Square, edge: Edge, distance: Int) -> Square {
  match edge {
    :top => Square { ..square, row: distance }
    :right => Square { ..square, column: @width - 1 - distance }
    :bottom => Square { ..square, row: @height - 1 - distance }
    :left => Square { ..square, column: distance }
  }
}

pub fn Grid.has_crease(self, fold: Fold) -> Bool { fold.depth < @span(fold.edge) }

// Every crease can be folded from either side, so each is listed twice.
pub fn Grid.folds(self) -> List<Fold> {
  claim every fold: Fold { result.has(fold) == @has_crease(fold) }

  var folds = List<Fold>()
  for edge in Edge.all {
    invariant every fold in folds { @has_crease(fold) }

    for depth in 1..@span(edge) {
      invariant every fold in folds { @has_crease(fold) }

      folds.push(Fold { edge, depth })
    }
  }

  folds
}

pub fn Grid.is_lifted(self, fold: Fold, square: Square) -> Bool {
  @distance(fold.edge, square) < fold.depth
}

// The square that faces this one across the crease. It may be off the grid.
pub fn Grid.mirror(self, fold: Fold, square: Square) -> Square {
  @slide(square, fold.edge, 2 * fold.depth - 1 - @distance(fold.edge, square))
}

// How many of the flap's rows or columns come down beyond the far edge.
pub fn Grid.overhang(self, fold: Fold) -> Int { max(2 * fold.depth - @span(fold.edge), 0) }

// A flap of more than half the sheet overhangs the rest, and so sets the new size.
pub fn Grid.folded(self, fold: Fold) -> Grid {
  require @has_crease(fold)
  claim result.area() < @area()

  span = max(fold.depth, @span(fold.edge) - fold.depth)
  if fold.edge.is_sideways() { Grid { ..self, width: span } } else { Grid { ..self, height: span } }
}

// Where a square ends up on the folded grid, whose edge is now the crease.
pub fn Grid.destination(self, fold: Fold, square: Square) -> Square {
  require @has_crease(fold)
  claim if @has(square) { @folded(fold).has(result) }

  resting = if @is_lifted(fold, square) { @mirror(fold, square) } else { square }
  @folded(fold).slide(square, fold.edge, @distance(fold.edge, resting) - fold.depth)
}

// Two squares end up together exactly when they're mirror images in the crease.
pub proof fn only_mirror_images_meet(grid: Grid, fold: Fold, a: Square, b: Square) {
  require grid.has_crease(fold) and grid.has(a) and grid.has(b) and a != b

  spec is_in_line = if fold.edge.is_sideways() { a.row == b.row } else { a.column == b.column }
  spec distances = grid.distance(fold.edge, a) + grid.distance(fold.edge, b)
  claim (grid.destination(fold, a) == grid.destination(fold, b))
    == (is_in_line and distances + 1 == 2 * fold.depth)
}
