import test_tabs { BrowserTab, css, wait }
import ./art/lettering
import ./art/sprite { Ink }
import ./rules/notation { written }
import ./visit { open_duel, open_script, script }

with test_tabs

fn score(tab: BrowserTab) -> List<Text> { tab.texts(css(".takings")) }
fn heard(tab: BrowserTab) -> Text { tab.texts(css(".speech")).join("") }

test "the parcel is cut, and scored from the top down, before anyone is crowned" {
  tab = open_script(6)
  tab.double_click("Fold 1 column from the left")
  wait(1s)
  var seen = List<Text>()
  for _ in 0..100 {
    heading = tab.texts(css("h2"))[0]
    seen.push_unique("{heading}: {score(tab).join(" to ").replace(" coins", "")}")
    expect tab.count(css(".crown")) == 0 or heading == "Long may you reign"
    wait(250ms)
  }

  expect seen == [
    "All rise: 0 to 0", "The knife: 0 to 0", "Layer 1 of 5: 0 to 0", "Layer 2 of 5: 0 to 0",
    "Layer 2 of 5: 4 to 0", "Layer 3 of 5: 4 to 0", "Layer 4 of 5: 4 to 0", "Layer 4 of 5: 12 to 0",
    "Layer 5 of 5: 12 to 0", "Layer 5 of 5: 12 to 6", "Long may you reign: 12 to 6",
  ]
}

test "she announces whose each dish is and what it pays, and then names the winner" {
  tab = open_script(7)
  var said = List<Text>()
  for _ in 0..25 {
    if heard(tab).contains(" coins!") { said.push_unique(heard(tab)) }
    wait(1s)
  }

  expect said == [
    "“Your Monsoon, upside down, so half price: 4 coins!”",
    "“Your Pili Pili Fire, the right way up: 8 coins!”",
    "“My Midnight Dhow, the right way up: 6 coins!”",
  ]
  expect heard(tab).contains("The crown is yours")
}

test "skipping gives the same result, with every dish accounted for" {
  tab = open_script(7)
  wait(6s)
  expect tab.texts(css(".speech")) == ["“Your Monsoon, upside down, so half price: 4 coins!”"]
  expect tab.count(css(".morsel")) == 2
  tab.click("Skip to the crown")
  wait(1m)
  expect score(tab) == ["12 coins", "6 coins"]
  expect tab.texts(css(".guest li")) == ["Monsoon upside down: half of 8 4", "Pili Pili Fire 8"]
  expect tab.texts(css(".cook li")) == ["Midnight Dhow 6"]
  expect tab.texts(css(".cook .unfilled")) == ["Still in hand: Hidden Sun, Sambusa, Mtori"]
  expect tab.count(css(".guest .crown")) == 1 and tab.count(css(".cook .crown")) == 0
}

test "the slice draws each filling where it lies, in eight colors" {
  tab = open_script(7)
  tab.click("Skip to the crown")
  drawn = [
    ("egg", 7, 32), ("chili", 40, 32), ("mince", 40, 44), ("banana", 106, 8), ("chili", 106, 20),
    ("onion", 106, 32), ("chocolate", 106, 44), ("banana", 106, 56),
  ]
  expect tab.count(css(".morsel")) == drawn.size
  for (name, x, y) in drawn {
    expect tab.count(css(".morsel[data-filling={name}] > [transform='translate({x} {y})']")) == 1
  }

  expect tab.attribute(css(".rosette[transform='translate(121 54)'] > rect"), "fill")
    == Ink.red.color
  expect tab.attribute(css(".rosette[transform='translate(121 18)'] > g > path"), "d")
    == lettering.write("4", :white).patches[0].path
  inked = Ink.all.sum(ink => tab.count(css(".platter [fill='{ink.color}']")))
  expect Ink.all.size == 8 and inked == tab.count(css(".platter path, .platter rect"))
}

test "the slice has a line between its squares, and dough between its layers" {
  tab = open_script(7)
  tab.click("Skip to the crown")

  // These are the gap between the egg and the chili beside it, and the one under that chili.
  for (ink, run) in [
    (Ink.dough, "M4 34h34"), (:cocoa, "M38 34h1v"), (:dough, "M39 34h32"), (:dough, "M39 39h32"),
    (:gold, "M39 40h32"), (:gold, "M39 42h32"), (:dough, "M39 43h32"),
  ] {
    expect tab.count(css(".platter [fill='{ink.color}'][d*='{run}']")) == 1
  }
}

test "the cook keeps her crown when she takes more" {
  // She adds Hidden Sun for 8 to her 6. The guest adds Pili Pili Fire for 8 to an overturned
  // Monsoon.
  tab = open_duel(script[..3].list() + written("egg on A2, bottom 4, right 2, bottom 1, bottom 1"))
  tab.click("Skip to the crown")
  expect score(tab) == ["12 coins", "14 coins"] and tab.texts(css("h2")) == ["Mama Zuhura reigns"]
  expect tab.count(css(".guest .crown")) == 0 and tab.count(css(".cook .crown")) == 1
  expect heard(tab).contains("The crown stays with me")
}

test "a tie crowns both" {
  tab = open_duel(written("left 4, top 4, left 2, top 2"))
  wait(1m)
  expect score(tab) == ["0 coins", "0 coins"] and tab.count(css(".crown")) == 2
  expect heard(tab).contains("Level, to the last coin!")
}
