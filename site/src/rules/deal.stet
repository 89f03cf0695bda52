// Everything that's left to chance: the opening tiles, the orders and the oil.
import random { Rng }
import ./board { Board }
import ./grid { Edge, Grid, Square, full_side }
import ./menu { Filling, Recipe }
import ./proofs/moving { has_each_tile_once }
import ./seat { Order, copies, prices }
import ./sheet { Sheet }
import ./stack { Tile }

// How many tiles of each filling start on the sheet, and how many in its bowl.
const scattered_each = 1
const bowl_size = 4

pub fn opening_board(edit rng: Rng) -> Board {
  claim has_each_tile_once(result.sheet, result.supply)

  kinds = Filling.all.size
  var tiles = List.filled_by(kinds * (scattered_each + bowl_size), id => Tile {
    id,
    filling: Filling.all[id % kinds],
  })

  spec numbered = tiles
  prove every tile: Tile { numbered.count_of(tile) <= 1 }
  supply = tiles.split_off(kinds * scattered_each)
  oil = Edge.all[rng.below(Edge.all.size)]
  next_oil = edge_after(oil, edit rng)
  Board { sheet: scatter(tiles, edit rng), supply, mover: :guest, oil, next_oil }
}

// A fold always brings a light square of a checkerboard onto a dark one. These tiles all go on one
// color, so nobody can score on the first move by luck.
fn scatter(tiles: [Tile], edit rng: Rng) -> Sheet {
  claim is_made_from(result, tiles)

  var sheet = Sheet(Grid { width: full_side, height: full_side })
  light_squares = sheet.grid.squares().filter(square => (square.column + square.row) % 2 == 0)
  for index, square in rng.sample(light_squares, tiles.size) {
    invariant index <= tiles.size and is_made_from(sheet, tiles[..index])

    spec before = sheet
    sheet.lay(square, tiles[index])
    prove tiles[..index + 1] == tiles[..index] + [tiles[index]]
    prove every tile: Tile {
      every other: Square {
        sheet.tiles_at(other).count_of(tile)
          == before.tiles_at(other).count_of(tile) + Int(other == square and tile == tiles[index])
      }
    }
  }

  sheet
}

spec fn is_made_from(sheet: Sheet, tiles: [Tile]) -> Bool {
  every tile: Tile {
    every one: Square {
      every other: Square {
        one == other
          or sheet.tiles_at(one).count_of(tile) + sheet.tiles_at(other).count_of(tile)
            <= tiles.count_of(tile)
      }
    }
  }
}

// Each recipe is ordered once, and its price changes from one night to the next.
pub fn deck(edit rng: Rng) -> List<Order> {
  claim every recipe: Recipe { copies(result, recipe) <= 1 }
  claim result.size == Recipe.all.size
  claim every position, order in result { order.price == price_at(position) }

  recipes = rng.sample(Recipe.all, Recipe.all.size)
  List.filled_by(recipes.size, i => Order { recipe: recipes[i], price: price_at(i) })
}

// Prices go round the deck in turn, so that both opening hands are worth the same.
pub fn price_at(position: Int) -> Int { prices[position % prices.size] }

// The oil never spits at the same edge twice running.
pub fn edge_after(edge: Edge, edit rng: Rng) -> Edge {
  claim result != edge

  Edge.all[(Int(edge) + 1 + rng.below(3)) % 4]
}
