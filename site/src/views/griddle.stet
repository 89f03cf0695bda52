// The griddle, with the sheet in the middle of it.
import ../aim
import ../rules/grid { Fold, Grid }
import ../shown
import ../words
import ./creases { Creases }
import ./dishes { Flags }
import ./dough { Dough }
import ./marks { Marks }
import ./oil { Oil }
import ./squares { Squares }

// A square's width, as a percentage of the griddle's. The view closes in as the parcel shrinks.
fn square_size(grid: Grid) -> F64 { 78.0 / F64(max(max(grid.width, grid.height), 4)) }

// How far the sheet has to slide, as a percentage of its size, for the folded sheet to be centered.
fn recentering(grid: Grid, fold: Fold) -> (F64, F64) {
  middle = F64(fold.depth) + F64(grid.folded(fold).span(fold.edge)) / 2.0
  shift = 100.0 * middle / F64(grid.span(fold.edge)) - 50.0
  match fold.edge {
    :top => (0.0, -shift)
    :right => (shift, 0.0)
    :bottom => (0.0, shift)
    :left => (-shift, 0.0)
  }
}

pub view Griddle() {
  in_flight = if shown.motion is :folding(fold) { some(fold) } else { none }
  grid = shown.board.sheet.grid

  (across, down) = in_flight.map(fold => recentering(grid, fold)) else (0.0, 0.0)
  zoom = in_flight.map(fold => square_size(grid.folded(fold)) / square_size(grid)) else 1.0

  <section class="griddle" class.scratch={shown.is_trial} aria-label="The griddle">
    if shown.is_trial { <p class="tag">"Scratch sheet"</p> }
    <div
      class="sheet"
      class.folding={in_flight is not none}
      style.--slide="{across}%, {down}%"
      style.--zoom={zoom}
      style.width="{square_size(grid) * F64(grid.width)}%"
      style.height="{square_size(grid) * F64(grid.height)}%"
    >
      <Dough sheet={shown.board.sheet} in_flight={in_flight}/>
      <div class="overlay">
        <Oil/>
        <Squares/>
        if aim.previewed is some(fold) { <Marks fold={fold}/> }
        <Rulers grid={grid}/>
        <Flags/>
        <Creases/>
      </div>
    </div>
  </section>
}

// A screen reader hears each square's name from its button instead.
view Rulers(grid: Grid) {
  <div class="ruler letters" aria-hidden="true">
    for column in 0..grid.width { <span>{words.column_name(column)}</span> }
  </div>
  <div class="ruler numbers" aria-hidden="true">
    for row in 0..grid.height { <span>{words.row_name(row)}</span> }
  </div>
}
