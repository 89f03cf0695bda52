import ./duels { random_duel, staged }
import ./notation { written }
import ./seat { Order }

fn sliced_after(moves: Str) -> CrossSection {
  var game = staged(
    ["b..c", "....", "....", "e..m"],
    [Order { recipe: :classic, price: 6 }],
    [Order { recipe: :forodhani, price: 8 }],
  )
  for move in written(moves) { expect game.play(move) }

  CrossSection(game)
}

test "dishes that stay the right way up are paid in full" {
  section = sliced_after("left 2")
  expect takings(section.findings, :guest) == 6 and takings(section.findings, :cook) == 8
  expect section.winner() == :cook
}

test "the last fold can win the duel, by turning the other player's dish over" {
  section = sliced_after("left 2, top 2")
  from_the_top = section.morsels.sorted_by(morsel => morsel.layer).map(morsel => morsel.filling)
  expect from_the_top == [:chocolate, :banana, :egg, :mince]
  expect section.findings.map(found => (found.dish.owner, found.layer, found.coins()))
    == [(:cook, 2, 4), (:guest, 4, 6)]
  expect section.winner() == :guest
}

expect sliced_after("right 2, top 2").winner() is none

test "every dish that was served is found once, with its two fillings together" (seed: u32) {
  game = random_duel(seed)
  section = CrossSection(game)
  expect section.findings.size == game.guest.filled.size + game.cook.filled.size
  for found in section.findings {
    recipe = found.dish.recipe
    pair = section.morsels
      .filter(morsel => morsel.column == found.column and 0 <= found.layer - morsel.layer <= 1)
      .sorted_by(morsel => if found.is_upright { morsel.layer } else { -morsel.layer })
    expect pair.map(morsel => morsel.filling) == [recipe.upper, recipe.lower]
    expect game.outlook(found.dish.owner).seat.filled.has(Order { recipe, price: found.price })
  }
}
