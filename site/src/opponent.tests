// What the page hands the cook, judged by the moves that she makes.
import test_tabs { becomes_true, css, wait }
import ./rules/notation { written, written_move }
import ./visit { open_duel, prompt, saved_log }

with test_tabs

// These moves leave her one fold that fills two of her orders, and none of the guest's.
const blunder = written("bottom 4, right 5, banana on E4")

const best_reply = written_move("top 2")

// Her search has some luck in it, so she's shown the same blunder several times.
const tries = 6

fn times_punished(is_gentle: Bool) -> Int {
  var times = 0
  for _ in 0..tries {
    tab = open_duel(blunder, is_gentle)
    wait(6s)
    if saved_log(tab).moves[blunder.size] == best_reply { times += 1 }
    tab.close()
  }

  times
}

test "for the crown, she always finds the fold that suits her own hand" {
  set_time_limit(3m)
  expect times_punished(is_gentle: false) == tries
}

test "asked to be gentle, she lets most blunders go" {
  set_time_limit(3m)
  expect times_punished(is_gentle: true) < tries / 2
}

test "she walks into a trap that only the guest's hand could have warned her of" {
  set_time_limit(3m)
  tab = open_duel(written("top 4, bottom 3, left 5"), is_gentle: false)
  wait(6s)
  expect saved_log(tab).moves[3] == written_move("bottom 2")
  expect tab.texts(css(".dish")) == ["Spice Island yours 6"]
}

test "the strength that's chosen lasts through moves and reloads, whatever it was before" {
  is_gentle = each(false, true)
  tab = open_duel(is_gentle: not is_gentle)
  tab.click("New duel")
  tab.click(if is_gentle { "Gently, please" } else { "For the crown" })
  if each(false, true) { tab.reload() }
  tab.click("egg, 4 left")

  // No deal puts a tile or the oil on this square.
  tab.click("D5: dough")
  expect saved_log(tab).moves.size == 1 and saved_log(tab).is_gentle == is_gentle
}

test "her preview marks each touch for long enough to read, and doesn't give away her hand" {
  set_time_limit(3m)
  tab = open_duel(blunder, is_gentle: false)
  expect becomes_true(3s, () => prompt(tab) == "She’s about to fold")
  wait(2s)
  expect prompt(tab) == "She’s about to fold" and tab.count(css(".met .risk")) == 2
  expect tab.texts(css(".meeting b")) == ["mince onto egg", "chocolate onto banana"]
  expect tab.texts(css(".meeting p span"))
    == ["She may hold Hidden Sun", "She may hold Midnight Dhow"]
  wait(2s)
  expect tab.texts(css(".dish")) == ["Hidden Sun hers ?", "Midnight Dhow hers ?"]
}
