// A pixel font, for titles and scores.
import ./sprite { Ink, Sprite }

const alphabet = "ABCDEFGHIJKLMNOPQRSTUVWXYZ0123456789"
const glyph_size = 5
const glyphs_across = 12

const specimen = """
  .###. ####. .#### ####. ##### ##### .#### ##.## ####. ...## ##..# ##...
  ##.## ##.## ##... ##.## ##... ##... ##... ##.## .##.. ...## ##.## ##...
  ##### ####. ##... ##.## ####. ####. ##.## ##### .##.. ...## ####. ##...
  ##.## ##.## ##... ##.## ##... ##... ##..# ##.## .##.. ##.## ##.## ##...
  ##.## ####. .#### ####. ##### ##... .#### ##.## ####. .###. ##..# #####

  #...# ##..# .###. ####. .###. ####. .#### ##### ##.## ##.## #...# ##.##
  ##.## ###.# ##.## ##.## ##..# ##.## ##... .##.. ##.## ##.## #.#.# ##.##
  ##### ##### ##.## ####. ##..# ####. .###. .##.. ##.## ##.## ##### .###.
  #.#.# ##.## ##.## ##... ##.#. ##.## ...## .##.. ##.## .###. ##### ##.##
  #...# ##..# .###. ##... .##.# ##.## ####. .##.. .###. ..#.. ##.## ##.##

  ##.## ##### .###. ..##. ####. ####. ##.## ##### .###. ##### .###. .###.
  ##.## ...## ##.## .###. ...## ...## ##.## ##... ##... ...## ##.## ##.##
  .###. .###. ##.## ..##. .###. .###. ##### ####. ####. ..##. .###. .####
  ..#.. ##... ##.## ..##. ##... ...## ...## ...## ##.## .##.. ##.## ...##
  ..#.. ##### .###. .#### ##### ####. ...## ####. .###. .##.. .###. .###.
  """

// Anything that isn't a letter or a digit is drawn as a space.
pub fn write(text: Str, ink: Ink) -> Sprite {
  capitals = text.upper_ascii()
  rows =
    List.filled_by(glyph_size, y => capitals.bytes.map(letter => glyph_row(letter, y)).join("."))
  Sprite(rows.join("\n").replace("#", "{Char(ink.letter)}"))
}

fn glyph_row(letter: u8, y: Int) -> Text {
  index = alphabet.find(letter) else return ".."
  left = index % glyphs_across * (glyph_size + 1)
  top = index / glyphs_across * (glyph_size + 1)
  specimen.lines()[top + y][left..left + glyph_size]
}

expect write("l 7", :red) == Sprite("""
  rr.......rrrrr
  rr..........rr
  rr.........rr.
  rr........rr..
  rrrrr.....rr..
  """)
