// Helpers for the page tests.
import json
import test_tabs { BrowserTab, css, open_tab, wait }
import ./logbook { Logbook }
import ./rules/board { Move }

// Opens the page on a known deal, after these moves.
pub fn open_duel(moves: List<Move> = []) -> BrowserTab {
  tab = open_tab("/")
  tab.store(:local, "duel", json.encode(Logbook { seed: 5, is_gentle: true, moves }))
  tab.reload()
  tab
}

pub fn saved_log(tab: BrowserTab) -> Logbook {
  json.try_decode<Logbook>(tab.stored(:local, "duel") else "") else panic("no duel is saved")
}

pub fn prompt(tab: BrowserTab) -> Text { tab.texts(css(".prompt")).join("") }
