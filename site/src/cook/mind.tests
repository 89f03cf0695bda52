import ../rules/board { Player }
import ../rules/duels { staged }
import ../rules/game { Game }
import ../rules/notation { written_move }
import ../rules/seat { Order }
import ../rules/slice { CrossSection }

// This guest lines up orders and takes any good fold, as a fair player would.
fn sensible_move(game: Game, edit rng: Rng) -> Move {
  outlook = game.outlook(:guest)
  world = hunch.imagine(outlook, hunch.hunches(outlook), edit rng)
  playout.instinct(Sketch(outlook.spectacle, world), edit rng)
}

// This is the royal search with a tenth of its duels, to keep the tests quick.
const hurried = Effort { ..royal, duels: royal.duels / 10 }

fn wins_out_of(count: Int, effort: Effort) -> Int {
  var wins = 0
  for seed in 0..count {
    var game = Game(seed), rng = random.stream(seed, 2)
    while not game.spectacle.board.is_finished() {
      move = match game.spectacle.board.mover {
        :cook => choose(game.outlook(:cook), effort, rng.below(1_000_000))
        :guest => sensible_move(game, edit rng)
      }

      expect game.play(move)
    }

    if CrossSection(game).winner() == Player.cook { wins += 1 }
  }

  wins
}

test "she beats a sensible guest at least three times in four" {
  set_time_limit(5m)
  expect wins_out_of(20, hurried) >= 15
}

test "playing gently, she wins no more than half" {
  set_time_limit(5m)
  expect wins_out_of(30, gentle) <= 15
}

test "she takes a fold that wins the duel" {
  var game = staged(["...m", "...m"], [], [Order { recipe: :classic, price: 4 }])
  expect game.play(written_move("egg on A2"))
  expect choose(game.outlook(:cook), hurried, 1) == written_move("left 2")
}

test "her move is the same whatever the guest is holding" {
  moves = [Order { recipe: :classic, price: 8 }, Order { recipe: :mtori, price: 4 }].map(order => {
    var game =
      staged(["b...", "...m", "o...", "...c"], [order], [Order { recipe: :sambusa, price: 6 }])
    expect game.play(written_move("egg on A2"))
    choose(game.outlook(:cook), hurried, 7)
  })

  expect moves[0] == moves[1]
}
