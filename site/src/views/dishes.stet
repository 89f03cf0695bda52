// The dishes that have been served so far.
import ../rules/preview { PlacedDish }
import ../rules/slice
import ../shown
import ../words

// The cook's prices stay secret until the parcel is sliced.
fn worth(dish: PlacedDish) -> Text {
  if dish.owner is none { return "" }
  price = shown.guest.price_of(dish.recipe) else return "?"
  "{slice.payment(price, dish.is_upright)}"
}

fn condition(dish: PlacedDish) -> Text {
  whose = match dish.owner {
    some(:guest) => "yours"
    some(:cook) => "hers"
    none => "maybe"
  }

  if dish.is_upright { "{whose}" } else { "{whose}, upside down" }
}

pub view Dishes() {
  <section class="dishes">
    <h2>"Sealed inside"</h2>
    if shown.dishes.is_empty() { <p class="none-yet">"No dishes yet."</p> }
    <ul>
      for dish in shown.dishes {
        <li class="dish">
          <Flag dish={dish}/>
          <span>"{dish.recipe.title} " <small>"{condition(dish)} "</small></span>
          <b>{worth(dish)}</b>
        </li>
      }
    </ul>
  </section>
}

// A flag stands on the sheet over each dish.
pub view Flags() {
  grid = shown.board.sheet.grid

  <div class="flags squares" style.--columns={grid.width} aria-hidden="true">
    for square in grid.squares() key words.square_name(square) {
      here = shown.dishes.filter(dish => dish.square == square)
      <div data-flags={words.square_name(square)} style.--across={F64(here.size).sqrt().ceil()}>
        for dish in here { <Flag dish={dish}/> }
      </div>
    }
  </div>
}

view Flag(dish: PlacedDish) {
  <i
    class="flag owned-by-{dish.owner?.name else "nobody"}"
    class.overturned={not dish.is_upright}
  ></i>
}
