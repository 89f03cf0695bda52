// An arrow at each end of every crease, for the two ways that it can be folded.
import ../aim
import ../hover
import ../rules/grid { Fold, Grid }
import ../shown
import ../words

// How far the crease is across or down the sheet, as a percentage.
pub fn crease_position(grid: Grid, fold: Fold) -> F64 {
  share = 100.0 * F64(fold.depth) / F64(grid.span(fold.edge))
  if fold.edge is :left | :top { share } else { 100.0 - share }
}

pub view Creases() {
  grid = shown.board.sheet.grid

  <div role="group" aria-label="Folds">
    for fold in grid.folds() key words.fold_name(fold) {
      <button
        class="plain arrow from-{fold.edge.name}"
        class.previewed={aim.previewed == fold}
        style.--crease="{crease_position(grid, fold)}%"
        aria-label="Fold {words.fold_name(fold)}"
        aria-pressed={aim.chosen == fold}
        disabled={not aim.can_fold(fold)}
        on.pointermove={hover.move_on_arrow(fold, event)}
        on.pointerleave={aim.look_away()}
        on.click={aim.press_arrow(fold)}
      >
        <svg viewBox="0 0 7 7" aria-hidden="true">
          <path d="M0 2h3V0h1v1h1v1h1v1h1v1H6v1H5v1H4v1H3V5H0z" fill="currentColor"/>
        </svg>
      </button>
    }
  </div>
}
