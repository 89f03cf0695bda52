// Turns a drag or an arrow key into the fold that it suggests.
import ./grid { Edge, Fold, Grid, Side, Square }

// A pull has to go this many squares from the middle of where it began.
const slack = 0.8

pub fn is_pull(across: F64, down: F64) -> Bool { max(across.abs(), down.abs()) >= slack }

// The fold that brings the square nearest to where it has been pulled.
pub fn pulled(grid: Grid, square: Square, across: F64, down: F64) -> Fold? {
  claim if result is some(fold) { grid.has_crease(fold) }

  edge: Edge = if across.abs() > down.abs() {
    if across > 0.0 { :left } else { :right }
  } else {
    if down > 0.0 { :top } else { :bottom }
  }

  deepest = grid.span(edge) - 1
  if not is_pull(across, down) or not (0 <= grid.distance(edge, square) < deepest) { return none }

  // The crease is halfway between the two ends of the pull.
  crease = F64(grid.distance(edge, square)) + 0.5 + max(across.abs(), down.abs()) / 2.0
  Fold { edge, depth: crease.round().to_int_clamped(1, deepest) }
}

// A push from the fold's own edge deepens it, and one from the opposite edge takes a step back.
pub fn pushed(chosen: Fold?, edge: Edge) -> Fold? {
  match chosen {
    some(fold) if fold.edge == edge => Fold { edge, depth: Side.of(fold.depth + 1) else fold.depth }
    some(fold) if fold.edge == edge.opposite() => Fold {
      ..fold,
      depth: try Side.of(fold.depth - 1),
    }
    else => Fold { edge, depth: 1 }
  }
}

test "pulling a square onto its mirror image gives the fold that takes it there" (grid: Grid) {
  for fold in grid.folds() {
    for square in grid.squares().filter(it => grid.is_lifted(fold, it)) {
      image = grid.mirror(fold, square)
      expect pulled(grid, square, F64(image.column - square.column), F64(image.row - square.row))
        == fold
    }
  }
}
