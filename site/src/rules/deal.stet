// Everything that's left to chance: the opening tiles, the orders and the oil.
import random { Rng }
import ./board { Board }
import ./grid { Edge, Grid, full_side }
import ./menu { Filling, Recipe }
import ./seat { Order, copies, prices }
import ./sheet { Sheet }
import ./stack { Tile }

// How many tiles of each filling start on the sheet, and how many in its bowl.
const scattered_each = 1
const bowl_size = 4

pub fn opening_board(edit rng: Rng) -> Board {
  kinds = Filling.all.size
  var tiles = List.filled_by(kinds * (scattered_each + bowl_size), id => Tile {
    id,
    filling: Filling.all[id % kinds],
  })

  supply = tiles.split_off(kinds * scattered_each)
  oil = Edge.all[rng.below(Edge.all.size)]
  next_oil = edge_after(oil, edit rng)
  Board { sheet: scatter(tiles, edit rng), supply, mover: :guest, oil, next_oil }
}

// A fold always brings a light square of a checkerboard onto a dark one. These tiles all go on one
// color, so nobody can score on the first move by luck.
fn scatter(tiles: [Tile], edit rng: Rng) -> Sheet {
  var sheet = Sheet(Grid { width: full_side, height: full_side })
  light_squares = sheet.grid.squares().filter(square => (square.column + square.row) % 2 == 0)
  for index, square in rng.sample(light_squares, tiles.size) { sheet.lay(square, tiles[index]) }

  sheet
}

// Each recipe is ordered once, and its price changes from one night to the next.
pub fn deck(edit rng: Rng) -> List<Order> {
  claim every recipe: Recipe { copies(result, recipe) <= 1 }

  recipes = rng.sample(Recipe.all, Recipe.all.size)

  // Prices go round in turn, so that both opening hands are worth the same.
  List.filled_by(recipes.size, i => Order { recipe: recipes[i], price: prices[i % prices.size] })
}

// The oil never spits at the same edge twice running.
pub fn edge_after(edge: Edge, edit rng: Rng) -> Edge {
  claim result != edge

  Edge.all[(Int(edge) + 1 + rng.below(3)) % 4]
}
