// What's on screen without scrolling.
import test_tabs { BrowserTab, css }
import ./visit { open_script }

with test_tabs

const screens = [(360, 640), (375, 667), (390, 800), (768, 1024), (844, 390), (1366, 768)]

fn expect_on_screen(tab: BrowserTab, screen: (Int, Int), targets: [Text]) {
  expect tab.bounding_box(css(".page")).y == 0.0 and not tab.overflows_horizontally(css("html"))
  for target in targets {
    for box in tab.bounding_boxes(target) {
      expect 0.0 <= box.x and box.x + box.width <= F64(screen.0)
      expect 0.0 <= box.y and box.y + box.height <= F64(screen.1)
    }
  }
}

test "the sheet, its arrows, Fold it! and the last fold's warning are on every screen" {
  set_time_limit(3m)
  screen = screens[each(0..screens.size)]
  tab = open_script(6)
  tab.resize(screen.0, screen.1)
  arrow = tab.bounding_box("Fold 1 column from the left")
  tab.tap("Fold 1 column from the left")
  expect tab.texts(css(".last-fold"))
    == ["This is the last fold! Your dishes would pay 12 coins. You would win the crown."]
  expect_on_screen(tab, screen, [css(".square, .arrow, .last-fold"), "Fold it!"])
  expect tab.bounding_box("Fold 1 column from the left") == arrow
}

test "a full sheet is on every screen, with its arrows and Fold it!" {
  set_time_limit(3m)
  screen = screens[each(0..screens.size)]
  tab = open_script(0)
  tab.resize(screen.0, screen.1)
  tab.tap("Fold 4 columns from the left")
  expect tab.count(css(".square")) == 64 and tab.count(css(".arrow")) == 28
  expect_on_screen(tab, screen, [css(".square, .arrow"), "Fold it!"])
}
