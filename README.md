# The Last Fold

A tile duel at a Zanzibar night market. You and Mama Zuhura, the reigning cook, share one sheet of
dough, and score by folding the right fillings onto each other. A duel takes a few minutes.

It's a web page of HTML and SVG, written in Stet. Stet's pages are experimental, and this one has
only been tried in Chromium.

    stet run --watch                  # serves it at http://127.0.0.1:8080
    stet prove --thorough
    stet test --thorough --scripts

## How to play

- **Lay a tile:** pick a filling, and then a square. A green + marks a square that lines up an order.
- **Or fold:** drag the dough or press an arrow, look at what will touch, and press "Fold it!".
- **From the keyboard,** 1 to 6 pick a filling, the arrows move it or choose a fold, Enter lays and F
  folds.
- She plays for the crown unless you choose "Gently, please" under New duel.

## The rules that it keeps

1. **A fold behaves as dough does.** Any crease can be folded from either side. The flap lands in
   mirror image with its layers reversed, and overhangs if it's more than half the sheet.
2. **Where two squares meet, their highest fillings touch.** The dough is paper thin, so a buried
   filling still counts. That's how an onion in the far corner can be two folds from glory.
3. **Every fold is previewed,** hers included, and the preview shows exactly what will touch.
4. **A touch fills the order that names it,** whoever made the fold. "Egg onto mince" needs the egg
   on the flap. Each player holds three secret orders, and draws more while the 18 recipes last.
   Laying a tile never fills an order, and a tile has to go on dough.
5. **Oil puts one edge out of bounds each turn,** with a turn's warning. Nobody may lift that edge or
   lay a tile along it, though a flap may land there.
6. **There's always a legal move,** until the parcel is four squares or fewer and is sliced.
7. **A dish pays its price if it ends the right way up,** and half if it doesn't. The most coins wins,
   and a tie crowns both. Neither player sees the other's prices until the slicing.
8. **The cook never sees your hand.** She guesses at it from your moves, and then tries her own
   in imagined duels.

The duel, your tally and the sound setting are kept in the browser. Each tab plays on by itself, and
a reload picks up the duel that moved last.

## What's proved

These hold for every sheet and move, in any call that returns.

- A fold brings together just the squares that are mirror images in its crease. Each keeps all its
  layers, and the lifted one's are on top and reversed (`rules/grid`, `rules/stack`, `rules/sheet`).
- The preview's list has a touch exactly where the folded sheet has two fillings newly together, and
  names those two (`rules/sheet`, `rules/preview`).
- A move fills exactly the orders, in either hand, that its touches make. A move that isn't allowed
  changes nothing (`rules/game`, `rules/seat`).
- No allowed move lifts the oily edge or lays along it, and the oil goes where it was foretold
  (`rules/board`).
- An unfinished duel has a legal fold, and every move leaves fewer tiles and squares in all, so a
  duel can't go on forever (`rules/board`). The move that the cook chooses is legal (`cook/mind`).
- What the cook is told is the same whatever your hand, your prices, the deck and the oil after next
  may be (`rules/game`).

## What's only tested

- That the folded sheet faces the right way. Runs of folds are compared with a separate model that
  swings each layer through space.
- The deal, drawing new orders, recording a filled order as a dish, finding that dish in the slice,
  and adding up the coins.
- The preview's remarks on whose order is filled and what turns over, and the hints.
- That the cook's move doesn't change with your hand, her guesses, and her fast copy of the rules.
- Her strength. With a tenth of her usual thinking, she wins at least 15 of 20 set duels against a
  simple computer player. She hasn't been measured against people.
- All that the page draws and does: the preview's marks, dragging, the keys, saving, the ceremony and
  the phone layout. The sounds are only tested not to break the page, and the animations aren't tested.

## The code

It's all in `site/src`.

| Where | What |
|-|-|
| `rules/` | The game, as plain values and functions |
| `cook/` | How she guesses and chooses |
| `art/` | The pictures and the font, as text in eight inks |
| `duel`, `aim`, `keys`, `ceremony` | The page's state |
| `logbook`, `patter`, `band` | What's saved, what she says, and the sounds |
| `views/` | The markup, with a style sheet beside each file |

The page uses Stet's look, icons, dialog, tabs, toasts, tooltips and shortcuts. It leaves out
extra/data_table, since the recipes and scores are short lists of pictures with nothing to sort or
filter.
