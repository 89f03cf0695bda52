// Looks a fold or two ahead. The cook uses this to read her guest, and the page uses it for hints.
import ./board { Board, is_too_small }
import ./grid { Fold, Square }
import ./menu { Filling, Recipe }
import ./seat { makes }
import ./sheet { Sheet }

// The folds that would make this recipe, including any that the oil forbids.
pub fn folds_making(sheet: Sheet, recipe: Recipe) -> List<Fold> {
  sheet.grid.folds().filter(fold => sheet.touches(fold).any(touch => makes(touch, recipe)))
}

pub fn legal_folds_making(board: Board, recipe: Recipe) -> List<Fold> {
  claim every fold: Fold {
    result.has(fold)
      == (board.allows(:fold(fold))
        and board.sheet.touches(fold).any(touch => makes(touch, recipe)))
  }

  board.legal_folds().filter(fold => board.sheet.touches(fold).any(touch => makes(touch, recipe)))
}

pub data FoldPair { first: Fold, second: Fold }

// The best two folds for a recipe that no one fold will make. The rival's turn between them is
// skipped, and the oil for the second isn't known yet, so it forbids nothing.
pub fn two_folds_making(board: Board, recipe: Recipe) -> FoldPair? {
  if not legal_folds_making(board, recipe).is_empty() { return none }
  var best: FoldPair? = none
  var most = 0

  // Folds are listed in the order that breaks ties, so only a roomier pair replaces an earlier one.
  for first in board.legal_folds() {
    sheet = board.sheet.folded(first)
    if is_too_small(sheet.grid) { continue }
    for second in folds_making(sheet, recipe) {
      area = sheet.grid.folded(second).area()
      if area > most { (best, most) = (FoldPair { first, second }, area) }
    }
  }

  best
}

// Whether a tile laid here would be one fold away from making the recipe.
pub fn lines_up(sheet: Sheet, filling: Filling, square: Square, recipe: Recipe) -> Bool {
  if filling != recipe.upper and filling != recipe.lower { return false }
  partner = if filling == recipe.upper { recipe.lower } else { recipe.upper }
  sheet.grid.squares()
    .any(other => can_meet(square, other) and sheet.tiles(other).last()?.filling == partner)
}

// A crease runs between squares, so the two have to be an odd number apart in a row or a column.
fn can_meet(a: Square, b: Square) -> Bool {
  (across, down) = ((a.column - b.column).abs(), (a.row - b.row).abs())
  min(across, down) == 0 and max(across, down) % 2 == 1
}
