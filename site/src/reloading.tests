// What a reload keeps.
import test_tabs { BrowserTab, css, open_blank_tab, open_tab, wait }
import ./visit { duel_shown, open_script }

with test_tabs

test "a fold that has been confirmed outlasts a reload while its flap is in the air" {
  tab = open_script(2)
  tab.double_click("Fold 4 columns from the left")
  tab.reload()
  expect tab.count(css(".square")) == 32
}

test "the deal on a first visit outlasts a reload" {
  tab = open_tab("/")
  orders = tab.texts(css(".ticket b"))
  tab.reload()
  expect orders.size == 3 and tab.texts(css(".ticket b")) == orders
}

type Deed = nothing | lay | fold | new_duel

fn carry_out(deed: Deed, tab: BrowserTab) {
  match deed {
    :nothing => {}
    :lay => {
      // No deal puts a tile or the oil on this square.
      tab.click("egg, 4 left")
      tab.click("D5: dough")
    }
    :fold => tab.double_click(css(".arrow:enabled:not(.arrow:enabled ~ *)"))
    :new_duel => {
      tab.click("New duel")
      tab.click("Gently, please")
    }
  }
}

test "whatever was saved, and whatever the guest has just done, a new tab shows the same duel" {
  set_time_limit(3m)
  tab = open_blank_tab()
  tab.store(:local, "sound", "false")
  tab.store(:local, "duel", each<Str?>(none, "burnt", `{"seed":5}`))
  tab.visit("/")
  carry_out(each(Deed.all), tab)
  other = open_tab("/")

  // By now a flap has landed, and the cook hasn't yet moved.
  wait(1s)
  expect duel_shown(tab)[0].contains("[A1: ") and duel_shown(other) == duel_shown(tab)
}
