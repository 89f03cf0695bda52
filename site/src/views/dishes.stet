// The dishes that have been served so far.
import ../rules/preview { PlacedDish }
import ../rules/slice
import ../shown
import ../words

live placed = preview.placed_dishes(shown.spectacle, shown.maybes)

// The cook's prices stay secret until the parcel is sliced.
fn worth(item: PlacedDish) -> Text {
  if item.is_maybe { return "" }
  price = shown.guest.price_of(item.dish.recipe) else return "?"
  "{slice.payment(price, item.is_upright)}"
}

fn condition(item: PlacedDish) -> Text {
  whose = match item.owner() {
    some(:guest) => "yours"
    some(:cook) => "hers"
    none => "maybe"
  }

  if item.is_upright { "{whose}" } else { "{whose}, upside down" }
}

pub view Dishes() {
  <section class="dishes">
    <h2>"Sealed inside"</h2>
    if @placed.is_empty() { <p class="none-yet">"No dishes yet."</p> }
    <ul>
      for item in @placed key item.dish.recipe {
        <li class="dish">
          <Flag item={item}/>
          <span>"{item.dish.recipe.title} " <small>"{condition(item)} "</small></span>
          <b>{worth(item)}</b>
        </li>
      }
    </ul>
  </section>
}

// A flag stands on the sheet over each dish.
pub view Flags() {
  grid = shown.board.sheet.grid

  <div class="flags squares" style.--columns={grid.width} aria-hidden="true">
    for square in grid.squares() key words.square_name(square) {
      here = @placed.filter(item => item.square == square)
      <div data-flags={words.square_name(square)} style.--across={F64(here.size).sqrt().ceil()}>
        for item in here key item.dish.recipe { <Flag item={item}/> }
      </div>
    }
  </div>
}

view Flag(item: PlacedDish) {
  <i
    class="flag owned-by-{item.owner()?.name else "nobody"}"
    class.overturned={not item.is_upright}
  ></i>
}
