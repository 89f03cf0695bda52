// Pixel art is written as text, with a letter for each pixel, and drawn as one SVG path for each
// color.

// These are the only colors in any picture.
pub table Ink | letter: u8 | color: Literal {
  night       | 'k'        | "#1b1230"
  plum        | 'p'        | "#6b3a96"
  cocoa       | 'b'        | "#8c4f2b"
  red         | 'r'        | "#d93a35"
  gold        | 'y'        | "#ffc12e"
  dough       | 'd'        | "#f0d3a1"
  white       | 'w'        | "#fffaf0"
  green       | 'g'        | "#2fae6c"
}

pub data Patch { key ink: Ink, path: Text }
pub data Sprite { width: Int, height: Int, patches: List<Patch> }

// Any letter that isn't an ink's, such as a dot, is left clear.
pub fn Sprite.new(drawing: Str) -> Sprite {
  rows = drawing.lines()
  patches = Ink.all.map(ink => Patch { ink, path: outline(rows, ink.letter) })
  Sprite {
    width: rows.map(row => row.size).max() else 0,
    height: rows.size,
    patches: patches.filter(patch => not patch.path.is_empty()),
  }
}

// Each run of the letter along a row becomes one rectangle.
fn outline(rows: [Str], letter: u8) -> Text {
  var path = ""
  for y, row in rows {
    var x = 0
    for run in row.bytes.chunks_by(pixel => pixel) {
      if run[0] == letter { path.add("M{x} {y}h{run.size}v1h-{run.size}z") }
      x += run.size
    }
  }

  path
}

expect Sprite(".rr\ng.r") == Sprite {
  width: 3,
  height: 2,
  patches: [
    Patch { ink: :red, path: "M1 0h2v1h-2zM2 1h1v1h-1z" },
    Patch { ink: :green, path: "M0 1h1v1h-1z" },
  ],
}
