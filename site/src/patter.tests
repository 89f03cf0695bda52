import test_tabs { css }
import ./logbook { Logbook }
import ./rules/duels { staged }
import ./rules/menu { Recipe }
import ./rules/notation { written, written_move }
import ./rules/seat { Order }
import ./visit { make_moves, open_duel, open_script, script }

// A call of this won't compile if `speak` reads the page's vars, where the guest's hand is.
fn blindfolded(speak: pure fn() -> Remark uses nothing) -> Remark { speak() }

fn said_after(moves_made: Int) -> Text {
  game = Logbook { seed: 5, moves: script[..moves_made].list() }.replay()
  blindfolded(() => on_last_turn(game.spectacle)).text
}

expect said_after(0).starts_with("Karibu!")
expect said_after(1).starts_with("Do I smell ")
expect said_after(2).starts_with("A little banana")
expect said_after(3).starts_with("Monsoon for you, and Midnight Dhow for me.")

test "she praises the guest's dish, and the crowd cheers it" with test_tabs {
  tab = open_script(5)
  expect tab.texts(css(".speech")) == ["Pili Pili Fire, under my very nose. Listen to that crowd!"]
  expect tab.attribute(css(".portrait"), "data-mood") == "impressed"
  expect tab.count(css(".cheering")) == 1
}

test "she thanks the guest for a fold that serves only her" with test_tabs {
  tab = open_duel(written("bottom 4, right 5, banana on E4, egg on A2"))
  make_moves(tab, written("top 2"))
  expect tab.texts(css(".speech")) == [
    "Asante sana! You have made my Hidden Sun and Midnight Dhow for me. Such a thoughtful guest.",
  ]
}

test "she owns up to a fold of hers that serves only the guest" with test_tabs {
  tab = open_duel(written("left 6, right 4, top 3, bottom 3, bottom 1, right 1"), seed: 1)
  expect tab.texts(css(".speech"))
    == ["Lo! I have folded your Morning Ferry for you. You hid that beautifully."]
}

test "her guess on the page is an honest one, and so can be wrong" with test_tabs {
  // The guest laid this chili for Monsoon, and doesn't hold Kachumbari.
  tab = open_script(1)
  expect tab.texts(css(".speech"))
    == ["Do I smell Kachumbari? Don’t tell me. Guessing is half the pleasure."]
}

test "her guess doesn't change when she holds the recipe that a tile lines up" {
  held = each(Recipe.sambusa, :classic)
  var game = staged(["....", "...m"], [], [Order { recipe: held, price: 4 }])
  expect game.play(written_move("egg on A2"))
  expect on_last_turn(game.spectacle).text.starts_with("Do I smell Zanzibar Classic?")
}
