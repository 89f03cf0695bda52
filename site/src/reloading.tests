// What a reload keeps.
import test_tabs { css, open_tab }
import ./visit { open_script }

with test_tabs

test "a fold that has been confirmed outlasts a reload while its flap is in the air" {
  tab = open_script(2)
  tab.double_click("Fold 4 columns from the left")
  tab.reload()
  expect tab.count(css(".square")) == 32
}

test "the deal on a first visit outlasts a reload" {
  tab = open_tab("/")
  orders = tab.texts(css(".ticket b"))
  tab.reload()
  expect orders.size == 3 and tab.texts(css(".ticket b")) == orders
}
