// The sheet of dough, what a fold does to it, and what that fold will bring together.
import ./grid { Fold, Grid, Square }
import ./stack { Layer, Tile }

pub type Sheet { pub readonly grid: Grid, rows: List<List<List<Layer>>> }
  claim @rows.size == @grid.height
  claim every row in @rows { row.size == @grid.width }

// The tile `upper` leaves the square `from`, and lands on the tile `lower` at the square `onto`.
pub data Touch { from: Square, onto: Square, upper: Tile, lower: Tile }

pub fn Sheet.new(grid: Grid) -> Sheet {
  claim result.grid == grid
  claim every square: Square {
    if grid.has(square) { result.layers(square) == [Layer.dough] }
  }

  row = List.filled(grid.width, List.filled(1, Layer.dough))
  Sheet { grid, rows: List.filled(grid.height, row) }
}

// A square that's off the sheet has no layers.
pub fn Sheet.layers(self, square: Square) -> [Layer] {
  if not @grid.has(square) { return [] }
  @rows[square.row][square.column]
}

pub fn Sheet.tiles(self, square: Square) -> List<Tile> { stack.tiles(@layers(square)) }

pub spec fn Sheet.tiles_at(self, square: Square) -> [Tile] { stack.tiles_in(@layers(square)) }

// Somewhere in the sheet, `upper` lies on `lower` with no tile between them.
pub spec fn Sheet.has_on(self, upper: Tile, lower: Tile) -> Bool {
  any square: Square { stack.rests_on(@tiles_at(square), upper, lower) }
}

pub fn Sheet.is_bare(self, square: Square) -> Bool { stack.is_bare(@layers(square)) }

pub fn Sheet.lay(edit self, square: Square, tile: Tile) {
  require @grid.has(square)
  claim @grid == old @grid
  claim @layers(square) == (old self).layers(square) + [Layer.tile(tile)]
  claim every other: Square {
    other == square or @layers(other) == (old self).layers(other)
  }

  @rows[square.row][square.column].push(:tile(tile))
}

pub fn Sheet.folded(self, fold: Fold) -> Sheet {
  require @grid.has_crease(fold)
  claim result.grid == @grid.folded(fold)

  // Each square ends up with its mirror image, and whichever was lifted is on top and upside down.
  claim every square: Square {
    if @grid.has(square) {
      (own, facing) = (@layers(square), @layers(@grid.mirror(fold, square)))
      landed = result.layers(@grid.destination(fold, square))
      if @grid.is_lifted(fold, square) {
        landed == facing + own.reversed()
      } else {
        landed == own + facing.reversed()
      }
    }
  }

  grid = @grid.folded(fold)
  rows = List.filled_by(
    grid.height,
    row => List.filled_by(grid.width, column => @layers_after(fold, Square { column, row })),
  )
  Sheet { grid, rows }
}

// The layers that a square of the folded sheet will have.
fn Sheet.layers_after(self, fold: Fold, square: Square) -> List<Layer> {
  require @grid.has_crease(fold)

  from_crease = @grid.folded(fold).distance(fold.edge, square)
  base = @grid.slide(square, fold.edge, fold.depth + from_crease)
  stack.pile(@layers(base), @layers(@grid.mirror(fold, base)))
}

// The preview and the scoring both use this list.
pub fn Sheet.touches(self, fold: Fold) -> List<Touch> {
  claim every touch: Touch { result.has(touch) == (@touch_at(fold, touch.onto) == touch) }

  @grid.squares().filter_map(square => @touch_at(fold, square))
}

pub fn Sheet.touch_at(self, fold: Fold, onto: Square) -> Touch? {
  if not @grid.has(onto) or @grid.is_lifted(fold, onto) { return none }
  from = @grid.mirror(fold, onto)
  lower = try @tiles(onto).last()
  Touch { from, onto, upper: try @tiles(from).last(), lower }
}

// Look at the folded sheet, at the seam where a square's own tiles end. A touch is foretold exactly
// when there's a tile on both sides of that seam, and it names those two tiles.
pub proof fn the_preview_is_exact(sheet: Sheet, fold: Fold, onto: Square) {
  require sheet.grid.has_crease(fold)
  require sheet.grid.has(onto) and not sheet.grid.is_lifted(fold, onto)

  spec landed = sheet.folded(fold).tiles(sheet.grid.destination(fold, onto))
  spec seam = sheet.tiles(onto).size
  claim (sheet.touch_at(fold, onto) is not none) == (0 < seam < landed.size)
  claim if sheet.touch_at(fold, onto) is some(touch) {
    landed[seam - 1] == touch.lower and landed[seam] == touch.upper
  }
}

pub proof fn a_sheet_is_its_layers(one: Sheet, other: Sheet) {
  require one.grid == other.grid
  require every square: Square { one.layers(square) == other.layers(square) }
  claim one == other

  prove every row in 0..one.grid.height {
    every column in 0..one.grid.width { one.rows[row][column] == other.rows[row][column] }
  } by {
    are_alike_at(one, other, Square { column, row })
  }

  prove every row in 0..one.grid.height { one.rows[row] == other.rows[row] }
}

proof fn are_alike_at(one: Sheet, other: Sheet, square: Square) {
  require one.grid == other.grid and one.grid.has(square)
  require every place: Square { one.layers(place) == other.layers(place) }
  claim one.rows[square.row][square.column] == other.rows[square.row][square.column]
}
