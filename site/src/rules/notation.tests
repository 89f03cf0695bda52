// Lets a test write moves as text: "chili on D5" lays a tile, and "left 4" folds 4 columns from the
// left. A square has a letter for its column and a number for its row, as on the page.
import ./board { Move }
import ./grid { Edge, Fold, Side, Square }
import ./menu { Filling }

// Reads a run of moves, such as "chili on D5, left 4".
pub fn written(moves: Str) -> List<Move> {
  moves.split_text(", ").list().map(move => written_move(move))
}

pub fn written_move(text: Str) -> Move { read_move(text) else panic("{text} isn't a move") }

pub fn written_fold(text: Str) -> Fold {
  :fold(fold) = written_move(text) else panic("{text} isn't a fold")
  fold
}

fn read_move(text: Str) -> Move? {
  match text.words().list() {
    [filling, "on", name] =>
      :lay(try Filling.from_name(filling), Square { column: name[0] - 'A', row: name[1] - '1' })
    [edge, depth] =>
      :fold(Fold { edge: try Edge.from_name(edge), depth: try Side.of(try depth.to_int()) })
    else => none
  }
}

expect written("chili on D5, left 4")
  == [Move.lay(:chili, Square { column: 3, row: 4 }), :fold(Fold { edge: :left, depth: 4 })]
