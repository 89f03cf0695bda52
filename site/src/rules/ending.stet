// How the duel would end after a last fold, from only what the guest knows.
import ./game { Outlook, Spectacle }
import ./grid { Fold }
import ./menu { Recipe }
import ./reckoning
import ./slice

part proofs/foretelling

pub type Crown = won | kept | shared

// What the guest is told that their dishes would pay, in coins.
pub type Pay = exactly(Int) | at_least(Int)

// What the player's dishes would pay after this fold, including any that it serves.
pub fn coins_after(outlook: Outlook, fold: Fold) -> Int {
  touches = outlook.spectacle.board.sheet.touches(fold)
  served = outlook.seat.hand.filter(order => order.is_met_by(touches))
  slice.worth(outlook.seat.filled + served, upside_down_after(outlook.spectacle, fold))
}

// Returns none if it depends on her prices or her hand, since an answer would give those away.
pub fn crown(outlook: Outlook, fold: Fold) -> Crown? {
  require outlook.player == :guest

  yours = coins_after(outlook, fold)
  hers = reckoning.cooks_takings(outlook, fold, upside_down_after(outlook.spectacle, fold))
  Crown.all.first_where(it => hers.all(coins => crown_for(yours, coins) == it))
}

fn crown_for(yours: Int, hers: Int) -> Crown {
  if yours > hers { :won } else if yours < hers { :kept } else { :shared }
}

// A dish that the fold itself serves is never among these, since it lands the right way up.
fn upside_down_after(spectacle: Spectacle, fold: Fold) -> List<Recipe> {
  slice.overturned(spectacle.dishes(), spectacle.board.sheet.folded(fold))
}
