// Looks one fold ahead. The cook uses this to read her guest, and the page uses it for hints.
import ./board { Board }
import ./grid { Fold, Square }
import ./menu { Filling, Recipe }
import ./seat { makes }
import ./sheet { Sheet }

// The folds that would make this recipe, including any that the oil forbids.
pub fn folds_making(sheet: Sheet, recipe: Recipe) -> List<Fold> {
  sheet.grid.folds().filter(fold => sheet.touches(fold).any(touch => makes(touch, recipe)))
}

pub fn legal_folds_making(board: Board, recipe: Recipe) -> List<Fold> {
  claim every fold: Fold {
    result.has(fold)
      == (board.allows(:fold(fold))
        and board.sheet.touches(fold).any(touch => makes(touch, recipe)))
  }

  board.legal_folds().filter(fold => board.sheet.touches(fold).any(touch => makes(touch, recipe)))
}

// Whether a tile laid here would be one fold away from making the recipe.
pub fn lines_up(sheet: Sheet, filling: Filling, square: Square, recipe: Recipe) -> Bool {
  if filling != recipe.upper and filling != recipe.lower { return false }
  partner = if filling == recipe.upper { recipe.lower } else { recipe.upper }
  sheet.grid.squares()
    .any(other => can_meet(square, other) and sheet.tiles(other).last()?.filling == partner)
}

// A crease runs between squares, so the two have to be an odd number apart in a row or a column.
fn can_meet(a: Square, b: Square) -> Bool {
  (across, down) = ((a.column - b.column).abs(), (a.row - b.row).abs())
  min(across, down) == 0 and max(across, down) % 2 == 1
}
