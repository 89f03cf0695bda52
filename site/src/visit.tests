// Helpers for the page tests.
import json
import test_tabs { BoundingBox, BrowserTab, css, open_tab, wait }
import ./logbook { Logbook }
import ./rules/board { Move }
import ./rules/notation { written }
import ./words

// Opens the page on a known deal, after these moves. The sound is off, since it would move every
// test to Chromium.
pub fn open_duel(moves: List<Move> = [], is_gentle: Bool = true, seed: Int = 5) -> BrowserTab {
  tab = open_tab("/")
  tab.store(:local, "duel", json.encode(Logbook { seed, is_gentle, moves }))
  tab.store(:local, "sound", "false")
  tab.reload()
  tab
}

pub fn saved_log(tab: BrowserTab) -> Logbook {
  json.try_decode<Logbook>(tab.stored(:local, "duel") else "") else panic("no duel is saved")
}

pub fn prompt(tab: BrowserTab) -> Text { tab.texts(css(".prompt")).join("") }

pub fn previewed(tab: BrowserTab) -> List<Text> { tab.texts(css(".fold-name")) }

// A whole duel on that deal, worked out by hand. The sheet starts like this:
//
//       A B C D E F G H      The guest holds Monsoon (chili onto banana) for 8, Spice Island
//     1 . . c . . . . .      (chili onto chocolate) for 6 and Cocoa Custard (egg onto chocolate)
//     5 . . o . b . . .      for 4, and will draw Pili Pili Fire (chili onto mince) for 8.
//     6 . e . . . . . .
//     7 . . p . m . . .      The cook holds Midnight Dhow (chocolate onto banana) for 6.
//
// Left 4 serves Monsoon and Midnight Dhow, and top 4 turns Midnight Dhow over. Right 3 overhangs,
// serves Pili Pili Fire and turns Midnight Dhow back. Top 2 turns Monsoon over.
pub const script = written("chili on D5, banana on F1, left 4, top 4, right 3, top 2, left 1")

pub fn open_script(moves_made: Int) -> BrowserTab { open_duel(script[..moves_made].list()) }

// Makes these moves by mouse, on whichever sheet is on the griddle.
pub fn make_moves(tab: BrowserTab, moves: [Move]) {
  for move in moves {
    match move {
      :lay(filling, square) => {
        tab.click(css(".bowl[aria-label^={filling.name}]"))
        tab.click(css("#square-{square.column}-{square.row}"))
      }
      :fold(fold) => {
        tab.double_click("Fold {words.fold_name(fold)}")
        wait(1s)
      }
    }
  }
}

pub fn duel_shown(tab: BrowserTab) -> List<Text> {
  squares = tab.screen().lines().filter(line => line.contains("[A1: ")).map(line => "{line}")
  squares + tab.texts(css(".ticket p, .bowl, .dish, .forecast"))
}

pub const screens = [(360, 640), (375, 667), (390, 800), (768, 1024), (844, 390), (1366, 768)]

pub fn are_apart(a: BoundingBox, b: BoundingBox) -> Bool {
  a.x + a.width <= b.x or b.x + b.width <= a.x or a.y + a.height <= b.y or b.y + b.height <= a.y
}
