import ./drawn { at, flat_sheet, picture }
import ./grid { Edge }
import ./menu { Filling }
import ./notation { written_fold }

test "a flap lands upside down, so its fillings are sealed under its dough" {
  folded = flat_sheet(["eo.m.", "b...c"]).folded(written_fold("left 2"))
  expect picture(folded) == [".o. .me. .", ".. .b. .c"]
}

test "a second fold reverses the layers of the first" {
  once = flat_sheet(["em", "..", "bc"]).folded(written_fold("left 1"))
  expect picture(once) == [".me.", "..", ".cb."]
  expect picture(once.folded(written_fold("top 1"))) == ["...em.", ".cb."]
}

test "an overhanging filling lies face down on the griddle, until it's folded back" {
  once = flat_sheet(["e.om"]).folded(written_fold("left 3"))
  expect picture(once) == [".mo. . e."]
  expect picture(once.folded(written_fold("right 1"))) == [".mo. ..e"]
}

test "an onion in the far corner is two folds from the mince" {
  start = flat_sheet(["o...", "....", "....", "...m"])
  across = written_fold("left 2")
  expect start.touches(across).is_empty()

  touches = start.folded(across).touches(written_fold("top 2"))
  expect touches.map(touch => (touch.upper.filling, touch.lower.filling)) == [(:onion, :mince)]
  expect touches[0].from == at(1, 0) and touches[0].onto == at(1, 3)
}

// This model knows nothing of stacks. Each layer is a point in space, and a fold swings the flap's
// points half a turn around a hinge that's above them all.
data Speck { layer: Layer, x: Int, y: Int, z: Int }

fn swing(edit specks: List<Speck>, fold: Fold, size: Grid) {
  hinge_height = (specks.map(speck => speck.z).max() else 0) + 1
  is_near = fold.edge is :left | :top
  is_across = fold.edge is :left | :right
  length = if is_across { size.width } else { size.height }
  hinge = if is_near { fold.depth } else { length - fold.depth }
  for edit speck in specks {
    place = if is_across { speck.x } else { speck.y }
    if (place < hinge) != is_near { continue }
    if is_across { speck.x = 2 * hinge - 1 - place } else { speck.y = 2 * hinge - 1 - place }
    speck.z = 2 * hinge_height - speck.z
  }

  left = specks.map(speck => speck.x).min() else 0
  top = specks.map(speck => speck.y).min() else 0
  for edit speck in specks { (speck.x, speck.y) = (speck.x - left, speck.y - top) }
}

data Round { lays: [(u8, Filling); 5], edge: Edge, depth: u8 }

test "any run of folds matches swinging the layers through space" (rounds: [Round; 8]) {
  var real = Sheet(Grid { width: 8, height: 8 })
  var specks = real.grid.squares().map(s => Speck { layer: :dough, x: s.column, y: s.row, z: 0 })
  for round in rounds {
    for (place, filling) in round.lays {
      square = real.grid.squares()[Int(place) % real.grid.area()]
      tile = Tile { id: specks.size, filling }
      real.lay(square, tile)
      z = (specks.map(speck => speck.z).max() else 0) + 1
      specks.push(Speck { layer: :tile(tile), x: square.column, y: square.row, z })
    }

    creases = real.grid.span(round.edge) - 1
    if creases == 0 { continue }
    fold = Fold { edge: round.edge, depth: 1 + Int(round.depth) % creases }
    swing(edit specks, fold, real.grid)
    real = real.folded(fold)

    expect real.grid.squares().sum(square => real.layers(square).size) == specks.size
    for square in real.grid.squares() {
      here = specks.filter(speck => speck.x == square.column and speck.y == square.row)
      expect not here.is_empty()
      expect real.layers(square) == here.sorted_by(speck => speck.z).map(speck => speck.layer)
    }
  }
}
