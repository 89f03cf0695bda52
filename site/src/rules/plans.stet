// Looks a fold or two ahead. The cook uses this to read her guest, and the page uses it for hints.
import ./board { Board, is_too_small }
import ./grid { Fold, Square }
import ./menu { Filling, Recipe }
import ./seat { makes }
import ./sheet { Sheet }

// The folds that would make this recipe, including any that the oil forbids.
pub fn folds_making(sheet: Sheet, recipe: Recipe) -> List<Fold> {
  claim every fold: Fold {
    result.has(fold)
      == (sheet.grid.has_crease(fold) and sheet.touches(fold).any(touch => makes(touch, recipe)))
  }

  sheet.grid.folds().filter(fold => sheet.touches(fold).any(touch => makes(touch, recipe)))
}

pub fn legal_folds_making(board: Board, recipe: Recipe) -> List<Fold> {
  claim every fold: Fold {
    result.has(fold)
      == (board.allows(:fold(fold))
        and board.sheet.touches(fold).any(touch => makes(touch, recipe)))
  }

  board.legal_folds().filter(fold => board.sheet.touches(fold).any(touch => makes(touch, recipe)))
}

pub data FoldPair { first: Fold, second: Fold }

// The best two folds for a recipe that no one fold will make. The rival's turn between them is
// skipped, and the oil for the second isn't known yet, so it forbids nothing.
pub fn two_folds_making(board: Board, recipe: Recipe) -> FoldPair? {
  spec is_ready = not legal_folds_making(board, recipe).is_empty()
  claim if result is some(pair) { not is_ready and pair.makes(board, recipe) }
  claim every other: FoldPair {
    if not is_ready and other.makes(board, recipe) {
      result is some(pair) and pair.leaves(board) >= other.leaves(board)
    }
  }

  if not legal_folds_making(board, recipe).is_empty() { return none }
  var best: FoldPair? = none
  var most = 0

  // Folds are listed in the order that breaks ties, so only a roomier pair replaces an earlier one.
  firsts = board.legal_folds()
  for firsts_done, first in firsts {
    invariant if best is some(pair) {
      pair.makes(board, recipe) and pair.leaves(board) == most
    } else {
      most == 0
    }

    invariant every other: FoldPair {
      if firsts[..firsts_done].has(other.first) and other.makes(board, recipe) {
        other.leaves(board) <= most
      }
    }

    sheet = board.sheet.folded(first)
    if is_too_small(sheet.grid) { continue }
    seconds = folds_making(sheet, recipe)
    spec earlier_most = most
    for seconds_done, second in seconds {
      invariant if best is some(pair) {
        pair.makes(board, recipe) and pair.leaves(board) == most
      } else {
        most == 0
      }

      invariant most >= earlier_most
      invariant every other in seconds[..seconds_done] { sheet.grid.folded(other).area() <= most }

      area = sheet.grid.folded(second).area()
      if area > most { (best, most) = (FoldPair { first, second }, area) }
    }
  }

  best
}

spec fn FoldPair.makes(self, board: Board, recipe: Recipe) -> Bool {
  if not board.allows(:fold(@first)) { return false }
  grid = board.sheet.grid.folded(@first)
  grid.area() > 4
    and grid.has_crease(@second)
    and board.sheet.folded(@first).touches(@second).any(touch => makes(touch, recipe))
}

spec fn FoldPair.leaves(self, board: Board) -> Int {
  require board.sheet.grid.has_crease(@first)
    and board.sheet.grid.folded(@first).has_crease(@second)

  board.sheet.grid.folded(@first).folded(@second).area()
}

// Whether a tile laid here would be one fold away from making the recipe.
pub fn lines_up(sheet: Sheet, filling: Filling, square: Square, recipe: Recipe) -> Bool {
  if filling != recipe.upper and filling != recipe.lower { return false }
  partner = if filling == recipe.upper { recipe.lower } else { recipe.upper }
  sheet.grid.squares()
    .any(other => can_meet(square, other) and sheet.tiles(other).last()?.filling == partner)
}

// A crease runs between squares, so the two have to be an odd number apart in a row or a column.
fn can_meet(a: Square, b: Square) -> Bool {
  (across, down) = ((a.column - b.column).abs(), (a.row - b.row).abs())
  min(across, down) == 0 and max(across, down) % 2 == 1
}
