// Everything that lies on one square, listed from the griddle upward.
import ./menu { Filling }

// The id tells two tiles of the same filling apart, so that a dish can be found again.
pub data Tile { id: Int, filling: Filling }
pub type Layer = dough | tile(Tile)

pub fn Layer.as_tile(self) -> Tile? {
  match self {
    :dough => none
    :tile(tile) => tile
  }
}

// The dough is stretched so thin that fillings meet through it. Two tiles are touching when they're
// neighbors in this list.
pub fn tiles(layers: [Layer]) -> List<Tile> { layers.filter_map(layer => layer.as_tile()) }

// Turns the flap over and lays it on the base.
pub fn pile(base: [Layer], flap: [Layer]) -> List<Layer> {
  claim result.size == base.size + flap.size
  claim every i in 0..base.size { result[i] == base[i] }
  claim every i in 0..flap.size { result[result.size - 1 - i] == flap[i] }
  claim tiles(result) == tiles(base) + tiles(flap).reversed()

  layers = base.list() + flap.reversed()
  proof tiles_turned_over(flap)
  layers
}

proof fn tiles_turned_over(layers: [Layer]) {
  claim tiles(layers.reversed()) == tiles(layers).reversed()

  if layers.size > 0 {
    tiles_turned_over(layers[1..])
    prove layers == layers[..1] + layers[1..]
  }
}

// A tile can only be laid on dough.
pub fn is_bare(layers: [Layer]) -> Bool { layers.last() == Layer.dough }
