// Whatever a last fold's preview says of the ending, the slicing bears out.
part of ending

import ../board { Player }
import ../game { Game }
import ../slice { CrossSection }
import ./moving

pub fn the_slicing_pays_what_was_foretold(edit game: Game, fold: Fold) -> Bool {
  require game.spectacle.board.allows(:fold(fold))
  claim result

  foretold = takings(game.outlook(:guest), fold)
  before = copy game
  _ = game.play(:fold(fold))
  paid(before, fold, game, :guest) == foretold
}

// What the slicing pays a player after a fold. The claim is in terms of what was there before it.
fn paid(before: Game, fold: Fold, after: Game, player: Player) -> Int {
  require before.spectacle.board.allows(:fold(fold))
  proved require is_folded(before, fold, after)
  claim result == slice.due(after.seat_of(player).filled, upside_down_after(before.spectacle, fold))

  upside_down = upside_down_after(before.spectacle, fold)
  section = CrossSection(after)
  coins = slice.takings(section.findings, player)
  spec sheet = after.spectacle.board.sheet
  prove every touch in before.spectacle.board.sheet.touches(fold) {
    sheet.has_on(touch.upper, touch.lower)
  } by {
    moving.a_touch_comes_true(before.spectacle.board.sheet, fold, sheet, touch)
  }

  proof slice.is_paid_its_worth(after, section, player, upside_down)
  coins
}

// The sheet has been folded, and each new dish is one of the fold's touches.
spec fn is_folded(before: Game, fold: Fold, after: Game) -> Bool {
  (sheet, earlier) = (before.spectacle.board.sheet, before.spectacle.on_record())
  sheet.grid.has_crease(fold)
    and after.spectacle.board.sheet == sheet.folded(fold)
    and every dish in earlier { after.spectacle.on_record().has(dish) }
    and every dish in after.spectacle.on_record() {
      earlier.has(dish) or any touch in sheet.touches(fold) {
        touch.upper == dish.upper and touch.lower == dish.lower
      }
    }
}
