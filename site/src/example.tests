// The example in README.md. If one changes, so must the other.
import test_tabs { css, open_tab, wait }
import ./rules/notation { written }
import ./visit { previewed, prompt, saved_log }

test "the example in README.md runs just as it's shown" with test_tabs {
  set_time_limit(3m)
  tab = open_tab("/")
  tab.store(:local, "duel", `{"seed":5}`)
  tab.reload()
  expect tab.texts(css(".ticket:first-child :is(b, p span, .price)"))
    == ["Monsoon", "chili onto banana", "8 coins"]
  expect tab.is_visible("E5: banana")

  for label in ["Think ahead", "chili, 4 left", "D5: dough", "Skip her turn"] { tab.click(label) }
  for _ in 0..4 { tab.press("right") }
  expect previewed(tab) == ["Folding 4 columns from the left"]
  expect tab.texts(css(".meeting p > *")) == ["chili onto banana", "Your Monsoon, for 8!"]

  tab.click("Fold it!")
  wait(1s)
  expect tab.texts(css(".dishes h2, .dish")) == ["Sealed inside", "Monsoon yours 8"]

  tab.click("Play my first move")
  expect prompt(tab) == "She’s thinking…" and saved_log(tab).moves == written("chili on D5")
}
