import test_tabs { css, open_tab }

with test_tabs

test "the duel opens on a full sheet, with one of each filling" {
  tab = open_tab("/")
  expect tab.count(css(".griddle .piece")) == 64
  for name in ["egg", "mince", "onion", "chili", "banana", "chocolate"] {
    expect tab.count(css(".griddle [data-filling={name}]")) == 1
  }
}
