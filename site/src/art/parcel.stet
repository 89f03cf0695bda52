// The finished parcel from the side, and the finery that it's presented with.
import math { tau }
import ../rules/menu { Filling }
import ./sprite { Sprite }

// The squares take up this width, which three or four columns share evenly.
pub const inner_width = 132

// This has room for a seam of filling, and for the dough above and below it.
pub const layer_height = 12
pub const crust = 6
pub const width = inner_width + 2 * crust

pub fn height(layers: Int) -> Int { layers * layer_height + 2 * crust }

fn painted(across: Int, down: Int, ink_at: fn(Int, Int) -> Char) -> Sprite {
  var drawing = ""
  for y in 0..down {
    for x in 0..across { drawing.push_char(ink_at(x, y)) }
    drawing.add("\n")
  }

  Sprite(drawing)
}

// How far inside the parcel's rounded outline a pixel is. It's negative outside.
fn inset(x: Int, y: Int, layers: Int) -> Int {
  across = min(x, width - 1 - x)
  down = min(y, height(layers) - 1 - y)
  min(min(across, down), across + down - 4)
}

pub fn whole(layers: Int) -> Sprite {
  painted(width, height(layers), (x, y) => {
    depth = inset(x, y, layers)
    if depth < 0 { return '.' }
    if depth < 2 or (x / 4 * (x / 4) + y / 2 * 7) % 17 == 0 { 'b' } else { 'y' }
  })
}

// A dark line divides each square from the next, and a toasted sheet of dough each layer.
pub fn cut_open(layers: Int, columns: Int) -> Sprite {
  painted(width, height(layers), (x, y) => {
    depth = inset(x, y, layers)
    is_divider = is_between(x, inner_width / columns, columns)
    is_sheet = [y - 1, y, y + 1].any(row => is_between(row, layer_height, layers))
    is_toasted = is_between(y, layer_height, layers) and (x + y * 5) % 7 < 4
    if depth < 0 {
      '.'
    } else if depth < 2 or is_divider or is_toasted {
      'b'
    } else if depth < 4 or is_sheet {
      'y'
    } else {
      'd'
    }
  })
}

// Whether a pixel is on the line between two of `count` cells that lie side by side in the crust.
fn is_between(pixel: Int, cell_size: Int, count: Int) -> Bool {
  reach = pixel + 1 - crust
  0 < reach < cell_size * count and reach % cell_size == 0
}

// Sunbeams that fan out from the middle of the bottom row.
pub fn rays(across: Int, down: Int) -> Sprite {
  painted(across, down, (x, y) => {
    angle = F64(down - y).atan2(F64(x - across / 2) + 0.5)
    beam = (angle / tau * 30.0).to_int_clamped(0, 30)
    if beam % 2 == 1 and (x + y) % 2 == 0 { 'p' } else { '.' }
  })
}

// A scalloped canopy with a gold fringe.
pub fn canopy(across: Int) -> Sprite {
  painted(across, 9, (x, y) => {
    hem = 2 + x % 20 * (19 - x % 20) / 20
    if y < hem { 'r' } else if y == hem or (y == hem + 1 and x % 2 == 0) { 'y' } else { '.' }
  })
}

pub const knife = painted(9, 44, (x, y) => {
  if y < 12 {
    return if x > 3 { '.' } else if y % 4 == 1 and x == 1 { 'y' } else { 'b' }
  }

  edge = min(8, (44 - y) / 2)
  if x > edge { '.' } else if y < 14 { 'r' } else if x == 0 or x == edge { 'k' } else { 'w' }
})

// One layer of a filling as the knife leaves it.
pub fn seam(filling: Filling, across: Int) -> Sprite {
  rows = grain(filling).lines()
  painted(across, rows.size, (x, y) => Char(rows[y][x % rows[y].size]))
}

fn grain(filling: Filling) -> Text {
  match filling {
    :egg => egg
    :mince => mince
    :onion => onion
    :chili => chili
    :banana => banana
    :chocolate => chocolate
  }
}

const egg = """
  .bbbbbbbb.
  bwwwwwwwwb
  wwwyyyywww
  wwyywyyyww
  wwwyyyywww
  bwwwwwwwwb
  .bbbbbbbb.
  """

const mince = """
  .bb..bbb..
  brrbbrrrbb
  rrdrrrbrrr
  rbrrrrrrdr
  rrrrdrbrrr
  brrbrrrrbr
  .bb.bbbb.b
  """

const onion = """
  ..pppppp..
  pppwwwwppp
  ppwppppwpp
  pwppwwppwp
  ppwppppwpp
  pppwwwwppp
  ..pppppp..
  """

const chili = """
  ..kkkkkk..
  kkggggggkk
  gggwgggggg
  ggggggwggg
  ggwggggggg
  kkggggggkk
  ..kkkkkk..
  """

const banana = """
  ..bbbbbb..
  .byyyyyyb.
  byyybyyyyb
  byyyyybyyb
  byybyyyyyb
  .byyyyyyb.
  ..bbbbbb..
  """

const chocolate = """
  bbbbbbbbbb
  bddbbbbbbb
  bbbbbbbbbb
  bbbbbbkbbb
  kbbbkkkbbk
  .kbk...kk.
  ..k.......
  """

test "a parcel is the same size whole and cut open" {
  layers = each(0, 1, 30)
  (outside, inside) = (whole(layers), cut_open(layers, each(3, 4)))
  expect (outside.width, outside.height) == (144, 12 + 12 * layers)
  expect (inside.width, inside.height) == (outside.width, outside.height)
}

test "no two fillings look alike in the slice" (a: Filling, b: Filling) {
  expect (seam(a, 30) == seam(b, 30)) == (a == b)
}
