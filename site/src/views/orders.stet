// The guest's hand.
import ../ahead
import ../aim
import ../rules/plans
import ../rules/seat { Order }
import ../shown
import ./pixels { Food }

pub view Orders() {
  face_down = shown.scratch?.face_down() else 0

  <section class="orders">
    <h2>"Your secret orders"</h2>
    <ul>
      for order in shown.guest.hand { <Ticket order={order}/> }
      for _ in 0..face_down { <li class="ticket face-down"><b>"Face down"</b></li> }
    </ul>
    if shown.guest.hand.is_empty() and face_down == 0 {
      <p>"The crowd has nothing left to order."</p>
    }
  </section>
}

view Ticket(order: Order) {
  live two_folds = ahead.two_folds_offered(order.recipe)

  recipe = order.recipe
  fold = if shown.can_move { plans.legal_folds_making(shown.board, recipe).first() } else { none }

  <li class="ticket" class.ready={fold is not none}>
    <span class="recipe"><Food filling={recipe.upper}/><Food filling={recipe.lower}/></span>
    <p><b>{recipe.title}</b><span>"{recipe.upper.name} onto {recipe.lower.name}"</span></p>
    <span class="price">
      {order.price}<span class="sr-only">" coins"</span>
    </span>
    if fold is some(ready) {
      <button
        class="plain show"
        aria-label="Ready: show {recipe.title}"
        on.click={aim.choose(ready)}
      >
        <span>"Ready: show"</span>
      </button>
    } else if @two_folds is some(pair) {
      <button
        class="plain show two-folds"
        aria-label="Two folds: show {recipe.title}"
        on.click={ahead.show_two_folds(pair)}
      >
        <span>"Two folds: show"</span>
      </button>
    }
  </li>
}
