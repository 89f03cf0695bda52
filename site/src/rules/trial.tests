import ./drawn { at }
import ./duels { DuelKind, finished_duel, midway, staged }
import ./game { Game }
import ./notation { written_fold, written_move }
import ./slice { CrossSection }

test "the oil is known for two turns, even if the second is skipped" {
  var trial = Trial(Game(5).outlook(:guest))
  expect trial.board().oil == :right and trial.board().next_oil == :left and not trial.can_skip()
  trial.play(written_move("chili on D5"))
  expect trial.board().oil == :left and trial.board().next_oil is none
  trial.skip()
  expect trial.board().legal_folds().size == 28 and trial.board().is_open(at(7, 2))
  expect not trial.can_skip()
}

test "her trial fold fills the guest's order, and nothing is drawn in its place" {
  var trial = Trial(Game(5).outlook(:guest))
  trial.play(written_move("chili on F5"))
  trial.play(written_move("right 3"))
  expect trial.now.spectacle.dishes().map(dish => (dish.owner, dish.recipe)) == [(:guest, :monsoon)]
  expect trial.now.seat.hand.map(order => order.recipe) == [:spice_island, :cocoa_custard]
}

test "a trial goes just as the same moves do for real" (seed: u32, rounds: u8) {
  (start, moves) = midway(seed, rounds)
  var game = copy start, trial = Trial(start.outlook(:guest))
  for move in moves {
    trial.play(move)
    expect game.play(move)
    expect trial.board().sheet == game.spectacle.board.sheet
    expect trial.board().supply == game.spectacle.board.supply
    expect trial.now.seat.hand == game.guest.hand.filter(order => start.guest.hand.has(order))
    expect trial.now.seat.filled
      == game.guest.filled.filter(order => start.guest.price_of(order.recipe) is not none)
  }

  expect trial.board().is_finished() and not trial.can_skip() and trial.first_move() == moves[0]
}

test "stepping back undoes each move and skip in turn, and stops at the start" (
  seed: u32,
  rounds: u8,
) {
  (game, moves) = midway(seed, rounds)
  var trial = Trial(game.outlook(:guest))
  var earlier: List<Trial> = [trial]
  for index, move in moves {
    earlier.push(trial)
    trial.play(move)
    if trial.can_skip() and index % 3 == 0 {
      earlier.push(trial)
      trial.skip()
    }
  }

  for expected in earlier.reversed() {
    trial.step_back()
    expect trial == expected
  }
}

test "a recipe that she may hold is listed once, however often it's touched, and turns over" {
  var trial = Trial(staged(["em..em", "em....", "......"], [], []).outlook(:guest))
  trial.play(written_move("left 1"))
  first = copy trial.maybes
  expect first.map(dish => dish.recipe) == [:classic]
  trial.skip()

  again = written_fold("left 4")
  expect preview.meetings(trial.now, again).map(meeting => meeting.verdict) == [:risk(:classic)]
  trial.play(:fold(again))
  expect trial.maybes == first and trial.pay() == :exactly(0) and trial.face_down() == 0
  [placed] = trial.placed_dishes() else panic("not one dish")
  expect placed.owner is none and not placed.is_upright and placed.square == at(3, 0)
}

fn coins_in(pay: Pay) -> Int {
  match pay {
    :exactly(coins) | :at_least(coins) => coins
  }
}

test "a trial pays what the slicing would for the same orders, and misses no other dish" (
  seed: u32,
  rounds: u8,
) {
  (start, moves) = midway(seed, rounds)
  var game = copy start, trial = Trial(start.outlook(:guest))
  for move in moves {
    trial.play(move)
    expect game.play(move)
  }

  known = CrossSection(game).findings.filter(it => start.guest.price_of(it.dish.recipe) is not none)
  expect coins_in(trial.pay()) == slice.takings(known, :guest)
  listed = trial.placed_dishes().map(dish => dish.recipe)
  expect Set.of(listed).size == listed.size
  expect game.spectacle.dishes().all(dish => listed.has(dish.recipe))
}

test "from any turn, a trial pays just what the real moves do, or says that they may pay more" (
  seed: u32,
  kind: DuelKind,
) {
  finished = finished_duel(seed, kind)
  moves = finished.spectacle.turns.map(turn => turn.move)
  paid = slice.takings(CrossSection(finished).findings, :guest)
  some(:fold(last)) = moves.last() else panic("a duel ends with a fold")
  var game = Game(seed)
  for made, next in moves {
    if made % 2 == 0 {
      var trial = Trial(game.outlook(:guest))
      for move in moves[made..moves.size - 1] { trial.play(move) }
      pay = trial.pay_after(last)
      is_least = pay is :at_least(_)
      expect if is_least { coins_in(pay) <= paid } else { coins_in(pay) == paid }
      expect is_least == (trial.face_down() > 0)
      trial.play(:fold(last))
      expect trial.pay() == pay
    }

    expect game.play(next)
  }
}

test "a filled order gets a face-down card only while the 18 recipes last" {
  (real_dishes, expected) = each((0, 1), (11, 1), (12, 0), (14, 0))
  var game = Game(5)
  expect game.play(written_move("chili on D5")) and game.play(written_move("egg on B2"))
  var outlook = game.outlook(:guest)
  tile = outlook.spectacle.board.supply[0]
  outlook.spectacle.turns[1].served =
    List.filled(real_dishes, Dish { recipe: :eclipse, owner: :cook, upper: tile, lower: tile })

  var trial = Trial(outlook)
  trial.play(written_move("left 4"))
  expect trial.now.seat.hand.size == 2 and trial.face_down() == expected
  expect (trial.pay() is :at_least(_)) == (expected > 0)
}
