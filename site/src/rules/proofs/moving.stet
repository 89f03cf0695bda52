// What a move does to the tiles: it copies none, and never parts two that are touching.
import ../board { Board, is_laid }
import ../grid { Fold, Grid, Square }
import ../menu { Filling }
import ../sheet { Sheet, Touch }
import ../stack { Tile, rests_on }

// A square that's off the sheet has no tiles, so this covers any one square by itself too.
pub spec fn has_each_tile_once(sheet: Sheet, supply: [Tile]) -> Bool {
  opaque
  every tile: Tile {
    every one: Square {
      every other: Square {
        one == other
          or sheet.tiles_at(one).count_of(tile)
              + sheet.tiles_at(other).count_of(tile)
              + supply.count_of(tile)
            <= 1
      }
    }
  }
}

pub spec fn are_touching(sheet: Sheet, one: Tile, other: Tile) -> Bool {
  opaque
  sheet.has_on(one, other) or sheet.has_on(other, one)
}

// The square that stayed where it was, to become this square of the folded sheet. Under an
// overhang, it's off the grid.
spec fn base_of(grid: Grid, fold: Fold, square: Square) -> Square {
  require grid.has_crease(fold) and grid.folded(fold).has(square)

  grid.slide(square, fold.edge, fold.depth + grid.folded(fold).distance(fold.edge, square))
}

proof fn comes_from_two_squares(
  before: Sheet,
  fold: Fold,
  after: Sheet,
  square: Square,
  tile: Tile,
) {
  require before.grid.has_crease(fold) and after == before.folded(fold) and after.grid.has(square)

  spec base = base_of(before.grid, fold, square)
  spec flap = before.grid.mirror(fold, base)
  claim after.tiles_at(square).count_of(tile)
    == before.tiles_at(base).count_of(tile) + before.tiles_at(flap).count_of(tile)

  prove after.layers(square) == before.layers(base) + before.layers(flap).reversed()
  stack.tiles_turned_over(before.layers(flap))
}

pub proof fn folding_copies_no_tile(before: Sheet, fold: Fold, after: Sheet, supply: [Tile]) {
  require before.grid.has_crease(fold) and after == before.folded(fold)
  require has_each_tile_once(before, supply)
  claim has_each_tile_once(after, supply)

  prove every tile: Tile {
    every one: Square {
      every other: Square {
        one == other
          or after.tiles_at(one).count_of(tile)
              + after.tiles_at(other).count_of(tile)
              + supply.count_of(tile)
            <= 1
      }
    }
  } by {
    is_not_copied(before, fold, after, supply, tile, one, other)
  }
}

proof fn is_not_copied(
  before: Sheet,
  fold: Fold,
  after: Sheet,
  supply: [Tile],
  tile: Tile,
  one: Square,
  other: Square,
) {
  require before.grid.has_crease(fold) and after == before.folded(fold)
  require has_each_tile_once(before, supply)
  claim one == other
    or after.tiles_at(one).count_of(tile)
        + after.tiles_at(other).count_of(tile)
        + supply.count_of(tile)
      <= 1

  if after.grid.has(one) { comes_from_two_squares(before, fold, after, one, tile) }
  if after.grid.has(other) { comes_from_two_squares(before, fold, after, other, tile) }
}

proof fn lands(before: Sheet, fold: Fold, after: Sheet, square: Square) {
  require before.grid.has_crease(fold) and after == before.folded(fold) and before.grid.has(square)

  spec own = before.tiles_at(square)
  spec facing = before.tiles_at(before.grid.mirror(fold, square))
  claim after.tiles_at(before.grid.destination(fold, square))
    == if before.grid.is_lifted(fold, square) {
      facing + own.reversed()
    } else {
      own + facing.reversed()
    }

  stack.tiles_turned_over(before.layers(square))
}

// Two tiles that touch still do after a fold, and they've turned over just if they were lifted.
pub proof fn a_fold_carries_a_pair(
  before: Sheet,
  fold: Fold,
  after: Sheet,
  square: Square,
  upper: Tile,
  lower: Tile,
) {
  require before.grid.has_crease(fold) and after == before.folded(fold)
  require rests_on(before.tiles_at(square), upper, lower)
  claim if before.grid.is_lifted(fold, square) {
    after.has_on(lower, upper)
  } else {
    after.has_on(upper, lower)
  }

  lands(before, fold, after, square)
}

pub proof fn folding_parts_no_tiles(
  before: Sheet,
  fold: Fold,
  after: Sheet,
  one: Tile,
  other: Tile,
) {
  require before.grid.has_crease(fold) and after == before.folded(fold)
  require are_touching(before, one, other)
  claim are_touching(after, one, other)

  prove every square: Square {
    if rests_on(before.tiles_at(square), one, other) { are_touching(after, one, other) }
  } by {
    a_fold_carries_a_pair(before, fold, after, square, one, other)
  }

  prove every square: Square {
    if rests_on(before.tiles_at(square), other, one) { are_touching(after, one, other) }
  } by {
    a_fold_carries_a_pair(before, fold, after, square, other, one)
  }
}

pub proof fn a_touch_comes_true(before: Sheet, fold: Fold, after: Sheet, touch: Touch) {
  require before.grid.has_crease(fold) and after == before.folded(fold)
  require before.touch_at(fold, touch.onto) == touch
  claim after.has_on(touch.upper, touch.lower)

  lands(before, fold, after, touch.onto)
  spec landed = after.tiles_at(before.grid.destination(fold, touch.onto))
  spec seam = before.tiles_at(touch.onto).size

  // The two tiles are on either side of the seam where the square's own tiles end.
  prove 0 < seam < landed.size and landed[seam - 1] == touch.lower and landed[seam] == touch.upper
}

pub proof fn laying_copies_no_tile(before: Board, after: Board, filling: Filling, square: Square) {
  require is_laid(before, after, filling, square)
  require has_each_tile_once(before.sheet, before.supply)
  claim has_each_tile_once(after.sheet, after.supply)

  if after.sheet.layers(square).last() is some(:tile(laid)) {
    prove every tile: Tile {
      every other: Square {
        after.sheet.tiles_at(other).count_of(tile)
          == before.sheet.tiles_at(other).count_of(tile) + Int(other == square and tile == laid)
      }
    }
  }
}

pub proof fn laying_parts_no_tiles(
  before: Board,
  after: Board,
  filling: Filling,
  square: Square,
  one: Tile,
  other: Tile,
) {
  require is_laid(before, after, filling, square)
  require are_touching(before.sheet, one, other)
  claim are_touching(after.sheet, one, other)

  if after.sheet.layers(square).last() is some(:tile(laid)) {
    prove every place: Square {
      place == square or after.sheet.tiles_at(place) == before.sheet.tiles_at(place)
    }
  }
}
