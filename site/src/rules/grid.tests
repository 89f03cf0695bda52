import ./drawn { at }
import ./notation { written_fold }

const wide = Grid { width: 5, height: 3 }

test "a flap lands in mirror image, from each of the four edges" {
  expect wide.mirror(written_fold("left 2"), at(0, 1)) == at(3, 1)
  expect wide.mirror(written_fold("right 2"), at(4, 1)) == at(1, 1)
  expect wide.mirror(written_fold("top 1"), at(4, 0)) == at(4, 1)
  expect wide.mirror(written_fold("bottom 1"), at(4, 2)) == at(4, 1)
}

test "a flap of more than half the sheet overhangs it" {
  fold = written_fold("left 4")
  expect wide.folded(fold) == Grid { width: 4, height: 3 }
  expect wide.mirror(fold, at(0, 2)) == at(7, 2)
  expect wide.destination(fold, at(0, 2)) == at(3, 2)
  expect wide.destination(fold, at(4, 2)) == at(0, 2)
}

test "every crease is offered once from each side" (grid: Grid, fold: Fold) {
  expected = if grid.has_crease(fold) { 1 } else { 0 }
  expect grid.folds().count(offered => offered == fold) == expected
}

expect wide.folds().size == 12
expect Grid { width: 2, height: 2 }.squares() == [at(0, 0), at(1, 0), at(0, 1), at(1, 1)]
