// The sheet as it looks from above.
import ../rules/grid { Fold, Square }
import ../rules/sheet { Sheet }
import ../words
import ./pixels { Food }

pub view Dough(sheet: Sheet, in_flight: Fold?) {
  <div class="dough squares" style.--columns={sheet.grid.width} aria-hidden="true">
    for square in sheet.grid.squares() key words.square_name(square) {
      if in_flight is some(fold) and sheet.grid.is_lifted(fold, square) {
        <FlyingPiece sheet={sheet} square={square} fold={fold}/>
      } else {
        <div class="piece" data-square={words.square_name(square)}>
          <Face sheet={sheet} square={square}/>
        </div>
      }
    }
  </div>
}

// Each square of the flap swings around the crease. Its back is drawn from the folded sheet, so
// nothing jumps when that sheet takes this one's place.
view FlyingPiece(sheet: Sheet, square: Square, fold: Fold) {
  <div
    class="piece flying from-{fold.edge.name}"
    style.--to-crease={fold.depth - sheet.grid.distance(fold.edge, square)}
  >
    <Face sheet={sheet} square={square}/>
    <Face sheet={sheet.folded(fold)} square={sheet.grid.destination(fold, square)}/>
  </div>
}

view Face(sheet: Sheet, square: Square) {
  <div
    class="face"
    class.dark-square={(square.column + square.row) % 2 == 1}
    class.toasted={sheet.layers(square).count(layer => layer is :dough) > 1}
  >
    <Fillings sheet={sheet} square={square}/>
  </div>
}

// A square shows its highest filling, since that's the one that a fold would touch. Its lowest is
// in the corner, since that one would come to the top if the square were turned over.
pub view Fillings(sheet: Sheet, square: Square, is_on_flap: Bool = false) {
  tiles = sheet.tiles(square)

  if tiles.last() is some(highest) {
    <div class="filling" class.buried={sheet.is_bare(square)} class.on-flap={is_on_flap}>
      <Food filling={highest.filling}/>
    </div>
  }
  if tiles.size > 1 {
    <span class="lowest"><Food filling={tiles[0].filling}/></span>
  }
}
