// Everything that lies on one square, listed from the griddle upward.
import ./menu { Filling }

// The id tells two tiles of the same filling apart, so that a dish can be found again.
pub data Tile { id: Int, filling: Filling }
pub type Layer = dough | tile(Tile)

pub fn Layer.as_tile(self) -> Tile? {
  claim every tile: Tile { (result == tile) == (self == Layer.tile(tile)) }

  match self {
    :dough => none
    :tile(tile) => tile
  }
}

// The dough is stretched so thin that fillings meet through it. Two tiles are touching when they're
// neighbors in this list.
pub fn tiles(layers: [Layer]) -> List<Tile> {
  claim result == tiles_in(layers)

  layers.filter_map(layer => layer.as_tile())
}

pub spec fn tiles_in(layers: [Layer]) -> [Tile] { layers.filter_map(layer => layer.as_tile()) }

pub spec fn rests_on(stacked: [Tile], upper: Tile, lower: Tile) -> Bool {
  any height in 1..stacked.size { stacked[height - 1] == lower and stacked[height] == upper }
}

// Turns the flap over and lays it on the base.
pub fn pile(base: [Layer], flap: [Layer]) -> List<Layer> {
  claim result.size == base.size + flap.size
  claim every i in 0..base.size { result[i] == base[i] }
  claim every i in 0..flap.size { result[result.size - 1 - i] == flap[i] }
  claim tiles(result) == tiles(base) + tiles(flap).reversed()

  layers = base.list() + flap.reversed()
  proof tiles_turned_over(flap)
  layers
}

pub proof fn tiles_turned_over(layers: [Layer]) {
  claim tiles_in(layers.reversed()) == tiles_in(layers).reversed()

  if layers.size > 0 { tiles_turned_over(layers[1..]) }
}

// A tile can only be laid on dough.
pub fn is_bare(layers: [Layer]) -> Bool { layers.last() == Layer.dough }
