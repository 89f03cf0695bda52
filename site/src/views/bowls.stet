// The bowls of fillings, which both players share.
import ../aim
import ../rules/menu { Filling }
import ../shown
import ./pixels { Food }

pub view Bowls() {
  <section class="bowls">
    <h2>"Fillings"</h2>
    <div>
      for filling in Filling.all {
        stock = shown.board.stock(filling)
        <button
          class="plain bowl"
          aria-label="{filling.name}, {stock} left"
          aria-pressed={aim.held == filling}
          disabled={stock == 0 or not shown.can_move}
          on.click={aim.pick(filling)}
        >
          <span class="plate"><Food filling={filling}/></span>
          <span>{filling.name}</span>
          <span class="stock">{stock}</span>
        </button>
      }
    </div>
  </section>
}
