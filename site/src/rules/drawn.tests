// Lets a test write a sheet as text, and read one back.
//
// Each letter is a filling: e for egg, m for mince, o for onion, p for chili (pili pili), b for
// banana and c for chocolate. A dot is dough.
import ./grid { Grid, Square }
import ./menu { Filling }
import ./sheet { Sheet }
import ./stack { Layer, Tile }

const letters = "emopbc"

pub fn at(column: Int, row: Int) -> Square { Square { column, row } }

// Makes a flat sheet from one letter or dot for each square. Its tiles have negative ids, which no
// tile that's laid later will share.
pub fn flat_sheet(rows: [Str]) -> Sheet {
  var flat = Sheet(Grid { width: rows[0].size, height: rows.size })
  for index, square in flat.grid.squares() {
    position = letters.find(rows[square.row][square.column]) else continue
    flat.lay(square, Tile { id: -1 - index, filling: Filling.all[position] })
  }

  flat
}

// Writes each square's layers from the griddle upward, with a space between squares.
pub fn picture(shown: Sheet) -> List<Text> {
  List.filled_by(
    shown.grid.height,
    row => List
      .filled_by(shown.grid.width, column => spell(shown.layers(at(column, row))))
      .join(" "),
  )
}

fn spell(layers: [Layer]) -> Text {
  layers
    .map(layer => match layer {
      :dough => "."
      :tile(tile) => "{Char(letters[Int(tile.filling)])}"
    })
    .join("")
}
