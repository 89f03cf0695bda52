// How the page names things.
import ./rules/grid { Edge, Fold, Grid, Square }
import ./rules/sheet { Sheet }
import ./rules/trial { Trial }

// Squares are named as on a map, with a letter for the column.
pub fn square_name(square: Square) -> Text { column_name(square.column) + row_name(square.row) }
pub fn column_name(column: Int) -> Text { "{Char("ABCDEFGH"[column])}" }
pub fn row_name(row: Int) -> Text { "{row + 1}" }

pub fn square_label(sheet: Sheet, square: Square) -> Text {
  fillings = sheet.tiles(square).reversed().map(tile => "{tile.filling.name}").join(" on ")
  contents = if fillings.is_empty() {
    "dough"
  } else if sheet.is_bare(square) {
    "dough over {fillings}"
  } else {
    fillings
  }

  "{square_name(square)}: {contents}"
}

pub fn lines_along(edge: Edge, count: Int) -> Text {
  if edge.is_sideways() {
    count.with_noun("column", "columns")
  } else {
    count.with_noun("row", "rows")
  }
}

pub fn fold_name(fold: Fold) -> Text {
  "{lines_along(fold.edge, fold.depth)} from the {fold.edge.name}"
}

pub fn overhang(grid: Grid, fold: Fold) -> Text? {
  lines = grid.overhang(fold)
  if lines == 0 { none } else { "Overhangs by {lines_along(fold.edge, lines)}" }
}

// What the guest's dishes would pay, in this trial or in the real duel.
pub fn pay(coins: Int, trial: read Trial?) -> Text {
  if trial is some(it) and it.may_pay_more() { "at least {coins}" } else { "{coins}" }
}

pub fn oil_name(oil: Edge?) -> Text { oil?.name else "unknown" }
