// The griddle, with the sheet in the middle of it.
import ../aim
import ../duel
import ../rules/grid { Grid }
import ./creases { Creases }
import ./dough { Dough }
import ./marks { Marks }
import ./oil { Oil }
import ./squares { Squares }

// A square's width, as a percentage of the griddle's. The view closes in as the parcel shrinks.
fn square_size(grid: Grid) -> F64 { 78.0 / F64(max(max(grid.width, grid.height), 4)) }

pub view Griddle() {
  grid = duel.board.sheet.grid

  <section class="griddle" aria-label="The griddle">
    <div
      class="sheet"
      style.width="{square_size(grid) * F64(grid.width)}%"
      style.height="{square_size(grid) * F64(grid.height)}%"
    >
      <Dough sheet={duel.board.sheet}/>
      <div class="overlay">
        <Oil/>
        <Squares/>
        if aim.previewed is some(fold) { <Marks fold={fold}/> }
        <Creases/>
      </div>
    </div>
  </section>
}
