// Whatever a last fold's preview says of the ending, the slicing bears out.
part of ending

import ../board { Move, Player }
import ../game { Game }
import ../seat { Seat }
import ../slice { CrossSection }
import ./moving

pub fn the_slicing_pays_what_was_foretold(before: Game, fold: Fold) -> Bool {
  claim result

  after = played(before, fold) else return true
  paid(before, fold, after, :guest) == coins_after(before.outlook(:guest), fold)
}

// Whatever the deal and the moves so far, a crown that's named is the one that the slicing gives.
pub fn the_slicing_crowns_as_foretold(seed: Int, moves: [Move], fold: Fold) -> Bool {
  claim result

  (before, seats) = game.replay_with_seats(seed, moves)
  after = played(before, fold) else return true
  outlook = before.outlook(:guest)
  foretold = crown(outlook, fold) else return true
  (yours, hers) = (paid(before, fold, after, :guest), paid(before, fold, after, :cook))
  proof game.her_hand_is_hidden(before)
  proof is_reckoned_with(
    seats,
    before.cook,
    outlook,
    fold,
    upside_down_after(outlook.spectacle, fold),
    hers,
  )
  prove yours == coins_after(outlook, fold)
  CrossSection(after).winner() == match foretold {
    :won => some(Player.guest)
    :kept => some(Player.cook)
    :shared => none
  }
}

proof fn is_reckoned_with(
  seats: List<Seat>,
  seat: Seat,
  outlook: Outlook,
  fold: Fold,
  upside_down: [Recipe],
  coins: Int,
) {
  spec served = reckoning.met(seat.hand, outlook.spectacle.board.sheet.touches(fold))

  require reckoning.explains(seats, outlook.spectacle.turns) and seats.last() == seat
  require reckoning.is_hidden(seat.hand, outlook)
  require coins == slice.due(seat.filled + served, upside_down)

  claim if reckoning.cooks_takings(outlook, fold, upside_down) returns totals { totals.has(coins) }
}

fn played(before: Game, fold: Fold) -> Game? {
  claim (result is not none) == before.spectacle.board.allows(:fold(fold))
  claim if result is some(after) { is_folded(before, fold, after) }

  var after = copy before
  if after.play(:fold(fold)) { after } else { none }
}

// What the slicing pays a player after a fold, which is due for the dishes as the preview saw them.
fn paid(before: Game, fold: Fold, after: Game, player: Player) -> Int {
  proved require is_folded(before, fold, after)
  claim result == slice.takings(CrossSection(after).findings, player)
  claim result == slice.due(after.seat_of(player).filled, upside_down_after(before.spectacle, fold))

  upside_down = upside_down_after(before.spectacle, fold)
  section = CrossSection(after)
  coins = slice.takings(section.findings, player)
  spec sheet = after.spectacle.board.sheet
  prove every touch in before.spectacle.board.sheet.touches(fold) {
    sheet.has_on(touch.upper, touch.lower)
  } by {
    moving.a_touch_comes_true(before.spectacle.board.sheet, fold, sheet, touch)
  }

  proof slice.is_paid_its_worth(after, section, player, upside_down)
  coins
}

// The sheet has been folded, its touches have filled orders, and each new dish is one of them.
spec fn is_folded(before: Game, fold: Fold, after: Game) -> Bool {
  (sheet, earlier) = (before.spectacle.board.sheet, before.spectacle.on_record())
  touches = sheet.touches(fold)
  sheet.grid.has_crease(fold)
    and after.spectacle.board.sheet == sheet.folded(fold)
    and after.guest.filled == before.guest.filled + reckoning.met(before.guest.hand, touches)
    and after.cook.filled == before.cook.filled + reckoning.met(before.cook.hand, touches)
    and every dish in earlier { after.spectacle.on_record().has(dish) }
    and every dish in after.spectacle.on_record() {
      earlier.has(dish)
        or any touch in touches { touch.upper == dish.upper and touch.lower == dish.lower }
    }
}
