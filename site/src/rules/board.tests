import ./drawn { at, flat_sheet, picture }
import ./notation { written, written_move }

fn small_board() -> Board {
  Board {
    sheet: flat_sheet(["..m", "..."]),
    supply: [Tile { id: 0, filling: :egg }, Tile { id: 1, filling: :onion }],
    mover: :guest,
    oil: :left,
    next_oil: :top,
  }
}

test "a tile needs bare dough that's clear of the oil, and a bowl that isn't empty" {
  board = small_board()
  allowed = board.sheet.grid.squares().filter(square => board.allows(:lay(:egg, square)))
  expect allowed == [at(1, 0), at(1, 1), at(2, 1)]
  expect not board.allows(written_move("banana on B1"))
  expect not board.allows(written_move("egg on D1"))
}

test "every crease can be folded, except by lifting the oily edge" {
  folds = small_board().legal_folds().map(fold => Move.fold(fold))
  expect folds == written("top 1, right 1, right 2, bottom 1")
}

test "laying takes the tile from its bowl, passes the turn and moves the oil" {
  var board = small_board()
  board.play(written_move("onion on B2"), :right)
  expect picture(board.sheet) == [". . .m", ". .o ."]
  expect board.stock(:onion) == 0 and board.stock(:egg) == 1
  expect board.mover == :cook and board.oil == :top and board.next_oil == :right
}

test "a parcel of four squares is too small to fold" {
  var board = small_board()
  expect not board.is_finished()
  board.play(written_move("right 1"), :left)
  expect board.is_finished() and board.legal_folds().is_empty()
  expect not board.allows(written_move("egg on A2"))
}

test "oil that's unknown forbids nothing" {
  var board = small_board()
  board.pass_turn(none)
  expect board.oil == :top and board.legal_folds().size == 5
  board.pass_turn(none)
  expect board.oil is none and board.legal_folds() == board.sheet.grid.folds()
  expect board.sheet.grid.squares().filter(square => not board.is_open(square)) == [at(2, 0)]
}
