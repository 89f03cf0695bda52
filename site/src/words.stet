// How the page names things.
import ./rules/ending { Pay }
import ./rules/grid { Edge, Fold, Grid, Square }
import ./rules/sheet { Sheet }

// Squares are named as on a map, with a letter for the column.
pub fn square_name(square: Square) -> Text { column_name(square.column) + row_name(square.row) }
pub fn column_name(column: Int) -> Text { "{Char("ABCDEFGH"[column])}" }
pub fn row_name(row: Int) -> Text { "{row + 1}" }

pub fn square_label(sheet: Sheet, square: Square) -> Text {
  fillings = sheet.tiles(square).reversed().map(tile => "{tile.filling.name}").join(" on ")
  contents = if fillings.is_empty() {
    "dough"
  } else if sheet.is_bare(square) {
    "dough over {fillings}"
  } else {
    fillings
  }

  "{square_name(square)}: {contents}"
}

pub fn lines_along(edge: Edge, count: Int) -> Text {
  if edge.is_sideways() {
    count.with_noun("column", "columns")
  } else {
    count.with_noun("row", "rows")
  }
}

pub fn fold_name(fold: Fold) -> Text {
  "{lines_along(fold.edge, fold.depth)} from the {fold.edge.name}"
}

pub fn overhang(grid: Grid, fold: Fold) -> Text? {
  lines = grid.overhang(fold)
  if lines == 0 { none } else { "Overhangs by {lines_along(fold.edge, lines)}" }
}

pub fn oil_name(oil: Edge?) -> Text { oil?.name else "unknown" }

// The guest's pay is told in three places: a last fold's preview, the turn bar and a trial's note.
pub fn pay_in_preview(pay: Pay) -> Text { "Your dishes would pay {amount(pay)} coins." }
pub fn pay_in_turn_bar(pay: Pay) -> Text { "Trial over: your dishes would pay {amount(pay)}" }

pub fn pay_in_trial_note(pay: Pay) -> Text {
  "Too small to fold. Your dishes would pay {amount(pay)} coins in all."
}

fn amount(pay: Pay) -> Text {
  match pay {
    :exactly(coins) => "{coins}"
    :at_least(coins) => "at least {coins}"
  }
}
