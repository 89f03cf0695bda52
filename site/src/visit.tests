// Helpers for the page tests.
import json
import test_tabs { BoundingBox, BrowserTab, css, open_tab, wait }
import ./logbook { Logbook }
import ./rules/board { Move }
import ./rules/grid { Edge, Fold, Side, Square }
import ./rules/menu { Filling }
import ./words

// Opens the page on a known deal, after these moves. The sound is off, since it would move every
// test to Chromium.
pub fn open_duel(moves: List<Move> = [], is_gentle: Bool = true, seed: Int = 5) -> BrowserTab {
  tab = open_tab("/")
  tab.store(:local, "duel", json.encode(Logbook { seed, is_gentle, moves }))
  tab.store(:local, "sound", "false")
  tab.reload()
  tab
}

// Reads moves that are written as "chili on D5, left 4".
pub fn written(moves: Str) -> List<Move> {
  moves.split_text(", ").list().map(move => read_move(move) else panic("{move} isn't a move"))
}

fn read_move(text: Str) -> Move? {
  match text.words().list() {
    [filling, "on", name] =>
      :lay(try Filling.from_name(filling), Square { column: name[0] - 'A', row: name[1] - '1' })
    [edge, depth] =>
      :fold(Fold { edge: try Edge.from_name(edge), depth: try Side.of(try depth.to_int()) })
    else => none
  }
}

pub fn saved_log(tab: BrowserTab) -> Logbook {
  json.try_decode<Logbook>(tab.stored(:local, "duel") else "") else panic("no duel is saved")
}

pub fn prompt(tab: BrowserTab) -> Text { tab.texts(css(".prompt")).join("") }

pub fn previewed(tab: BrowserTab) -> List<Text> { tab.texts(css(".fold-name")) }

// A whole duel on that deal, worked out by hand. The sheet starts like this:
//
//       A B C D E F G H      The guest holds Monsoon (chili onto banana) for 8, Spice Island
//     1 . . c . . . . .      (chili onto chocolate) for 6 and Cocoa Custard (egg onto chocolate)
//     5 . . o . b . . .      for 4, and will draw Pili Pili Fire (chili onto mince) for 8.
//     6 . e . . . . . .
//     7 . . p . m . . .      The cook holds Midnight Dhow (chocolate onto banana) for 6.
pub const script: List<Move> = [
  :lay(:chili, Square { column: 3, row: 4 }),
  :lay(:banana, Square { column: 5, row: 0 }),
  // This serves Monsoon and Midnight Dhow.
  :fold(Fold { edge: :left, depth: 4 }),
  // This turns Midnight Dhow over.
  :fold(Fold { edge: :top, depth: 4 }),
  // This overhangs. It serves Pili Pili Fire, and turns Midnight Dhow back.
  :fold(Fold { edge: :right, depth: 3 }),
  // This turns Monsoon over.
  :fold(Fold { edge: :top, depth: 2 }),
  :fold(Fold { edge: :left, depth: 1 }),
]

pub fn open_script(moves_made: Int) -> BrowserTab { open_duel(script[..moves_made].list()) }

// Makes these moves by mouse, on whichever sheet is on the griddle.
pub fn make_moves(tab: BrowserTab, moves: [Move]) {
  for move in moves {
    match move {
      :lay(filling, square) => {
        tab.click(css(".bowl[aria-label^={filling.name}]"))
        tab.click(css("#square-{square.column}-{square.row}"))
      }
      :fold(fold) => {
        tab.double_click("Fold {words.fold_name(fold)}")
        wait(1s)
      }
    }
  }
}

pub fn duel_shown(tab: BrowserTab) -> List<Text> {
  squares = tab.screen().lines().filter(line => line.contains("[A1: ")).map(line => "{line}")
  squares + tab.texts(css(".ticket p, .bowl, .dish, .forecast"))
}

pub const screens = [(360, 640), (375, 667), (390, 800), (768, 1024), (844, 390), (1366, 768)]

pub fn are_apart(a: BoundingBox, b: BoundingBox) -> Bool {
  a.x + a.width <= b.x or b.x + b.width <= a.x or a.y + a.height <= b.y or b.y + b.height <= a.y
}
