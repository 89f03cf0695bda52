// Plays an imagined duel to its end, with both players acting on instinct.
import random { Rng }
import ../rules/board { Move, is_too_small }
import ../rules/deal
import ../rules/grid { Edge, Fold }
import ./sketch { Sketch, sign }

// A fold that's worth this many coins is taken at once.
const tempting = 3

// Ending the duel outweighs any dish.
const decisive = 100

// How often a player folds just to spoil the other's plans.
const spoiling_chance = 0.3

// Returns the cook's final lead.
pub fn play_out(take sketch: Sketch, first: Move, edit rng: Rng) -> Int {
  var move = first
  loop {
    sketch.play(move, deal.edge_after(sketch.next_oil, edit rng))
    if sketch.is_finished() { return sketch.lead }
    move = instinct(sketch, edit rng)
  }
}

pub fn instinct(sketch: Sketch, edit rng: Rng) -> Move {
  (fold, worth) = best_fold(sketch, edit rng)
  if worth >= tempting or (worth >= 0 and rng.chance(spoiling_chance)) { return :fold(fold) }
  useful_lay(sketch, edit rng) else :fold(fold)
}

fn best_fold(sketch: Sketch, edit rng: Rng) -> (Fold, Int) {
  folds = sketch.grid.folds().filter(fold => fold.edge != sketch.oil)

  // Starting anywhere in the list breaks ties at random.
  start = rng.below(folds.size)
  var best = (folds[start], worth_of(folds[start], sketch))
  for step in 1..folds.size {
    fold = folds[(start + step) % folds.size]
    worth = worth_of(fold, sketch)
    if worth > best.1 { best = (fold, worth) }
  }

  best
}

// Turning a dish over counts for less early on, since a later fold may turn it back.
fn worth_of(fold: Fold, sketch: Sketch) -> Int {
  gain = sketch.gain(fold)
  if is_too_small(sketch.grid.folded(fold)) {
    return sign(sketch.mover) * (sketch.lead + gain.served + gain.turned) * decisive
  }

  sign(sketch.mover) * (gain.served + gain.turned / 2)
}

// Tries a few times to find a tile that lines up one of the mover's orders.
fn useful_lay(sketch: Sketch, edit rng: Rng) -> Move? {
  wishes = sketch.wishes.filter(wish => wish.owner == sketch.mover)
  for _ in 0..8 {
    heap = try rng.choice(sketch.heaps)
    wish = wishes.first_where(it => it.upper == heap.top or it.lower == heap.top) else continue
    filling = if wish.upper == heap.top { wish.lower } else { wish.upper }
    edge: Edge = if rng.chance(0.5) { :left } else { :top }
    parity = (sketch.grid.distance(edge, heap.square) + 1) % 2
    distance = parity + 2 * rng.below((sketch.grid.span(edge) + 1) / 2)
    square = sketch.grid.slide(heap.square, edge, distance)
    if sketch.can_lay(filling, square) { return :lay(filling, square) }
  }

  none
}
