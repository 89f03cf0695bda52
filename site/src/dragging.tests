import test_tabs { css, wait }
import ./visit { open_script, previewed, saved_log }

with test_tabs

test "dragging one filling onto another previews that fold, and letting go doesn't make it" {
  tab = open_script(2)
  tab.point_at("D5: chili", 20.0, 20.0)
  tab.pointer_down()
  tab.point_at("E5: banana", 20.0, 20.0)
  tab.pointer_up()
  tab.point_at("D1: dough", 20.0, 20.0)
  wait(1s)
  expect previewed(tab) == ["Folding 4 columns from the left"]
  expect saved_log(tab).moves.size == 2 and tab.count(css(".toast")) == 0
}

test "a drag that goes back to its start chooses nothing, and lays nothing" {
  tab = open_script(2)
  tab.click("egg, 4 left")
  tab.point_at("B3: dough", 20.0, 20.0)
  tab.pointer_down()
  tab.point_at("E3: dough", 20.0, 20.0)
  expect previewed(tab) == ["Folding 3 columns from the left"]
  tab.point_at("B3: dough", 20.0, 20.0)
  tab.pointer_up()
  expect previewed(tab).is_empty() and saved_log(tab).moves.size == 2
}

test "the oily edge can't be dragged, and the page says why" {
  tab = open_script(2)
  tab.point_at("B2: dough", 20.0, 20.0)
  tab.pointer_down()
  tab.point_at("B5: dough", 20.0, 20.0)
  tab.pointer_up()
  expect previewed(tab).is_empty()
  expect tab.is_visible("Too hot! The top edge is spitting oil.") and tab.count(css(".toast")) == 1
}
