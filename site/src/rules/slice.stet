// Slices the parcel open, and scores it layer by layer.
import ./board { Player }
import ./game { Dish, Game }
import ./menu { Filling }
import ./stack { Tile }

// Each square of the parcel is a column of the slice. Layers are counted from 1, at the top.
pub data Morsel { column: Int, layer: Int, filling: Filling }

// A dish is found at the deeper of its two layers.
pub data Finding { dish: Dish, column: Int, layer: Int, is_upright: Bool, price: Int }

pub data CrossSection { columns: Int, layers: Int, morsels: List<Morsel>, findings: List<Finding> }

// Where a dish lies among a square's tiles. `height` is the position of the one that's underneath.
pub data Lie { height: Int, is_upright: Bool }

pub fn locate(dish: Dish, tiles: [Tile]) -> Lie? {
  upper = try tiles.find(dish.upper)
  lower = try tiles.find(dish.lower)
  Lie { height: min(upper, lower), is_upright: upper > lower }
}

// A customer pays half for a dish that later folds have left upside down.
pub fn payment(price: Int, is_upright: Bool) -> Int {
  claim if price >= 2 { 0 < result <= price }

  if is_upright { price } else { price / 2 }
}

pub fn Finding.coins(self) -> Int { payment(@price, @is_upright) }

pub fn CrossSection.new(game: Game) -> CrossSection {
  sheet = game.spectacle.board.sheet
  stacks = sheet.grid.squares().map(square => sheet.tiles(square))
  layers = stacks.map(tiles => tiles.size).max() else 0
  var morsels = List<Morsel>(), findings = List<Finding>()
  for column, tiles in stacks {
    // The dough puffs up around a short stack, which leaves it in the middle of the parcel.
    deepest = (layers + tiles.size + 1) / 2
    for height, tile in tiles {
      morsels.push(Morsel { column, layer: deepest - height, filling: tile.filling })
    }

    for dish in game.spectacle.dishes() {
      Lie { height, is_upright } = locate(dish, tiles) else continue
      findings.push(Finding {
        dish,
        column,
        layer: deepest - height,
        is_upright,
        price: price_of(dish, game),
      })
    }
  }

  findings.sort_by(finding => (finding.layer, finding.column))
  CrossSection { columns: stacks.size, layers, morsels, findings }
}

fn price_of(dish: Dish, game: Game) -> Int {
  seat = if dish.owner == :guest { game.guest } else { game.cook }
  seat.price_of(dish.recipe) else panic("a dish was served without an order")
}

pub fn takings(findings: [Finding], player: Player) -> Int {
  findings.filter(finding => finding.dish.owner == player).sum(finding => finding.coins())
}

// Returns none for a tie.
pub fn CrossSection.winner(self) -> Player? {
  claim every player: Player {
    (result == player) == (takings(@findings, player) > takings(@findings, player.other()))
  }

  (guest, cook) = (takings(@findings, :guest), takings(@findings, :cook))
  if guest > cook { :guest } else if cook > guest { :cook } else { none }
}
