# The Last Fold

The Last Fold is a tile duel at a Zanzibar night market. You play Mama Zuhura, the reigning cook, on
one sheet of dough that's 8 squares by 8. On each turn, a player lays a filling or folds the sheet,
and scores by folding the right fillings onto each other. A duel takes a few minutes.

You are her guest, so the code and the tests call you the *guest*, and call her the *cook*.

## Starting it

The game is a web page of HTML and SVG, written in Stet. Stet's pages are experimental, and this one
has only been tried in Chromium.

    stet run --watch                  # serves it at http://127.0.0.1:8080
    stet prove --thorough             # proves the claims
    stet test --thorough --scripts    # runs the tests

## How to play

You hold three secret *orders*, such as "chili onto banana". An order that's filled becomes a
*dish*, which a flag marks on the sheet. You move first.

- **To lay a tile,** pick a filling and then a square. A green + marks a square that lines up one of
  your orders. Point at it, or focus it, to see which.
- **To fold,** drag the dough or press an arrow, read the preview, and press "Fold it!". The part
  that lifts is the *flap*. If it overhangs, the griddle says by how much, and a small picture shows
  the result.
- **To try a plan,** press "Think ahead", and play a *trial* on a scratch copy of the duel.
- **From the keyboard,** 1 to 6 pick a filling, the arrow keys move it or choose a fold, Enter lays
  and F folds. Shift and an arrow key look at the next square, and list its layers if it's thick. T
  starts a trial, where S skips her turn, Z steps back, B goes back to the duel and P plays your
  first move.
- **For an easier duel,** choose "Gently, please" under "New duel". Otherwise she plays for the
  crown.

### An example

Each deal comes from a number, its *seed*. To get seed 5, run this in the browser's console. It
replaces any duel that you have under way.

    localStorage.setItem("duel", '{"seed":5}'); location.reload()

1. Your first order is Monsoon, which is chili onto banana, for 8 coins. A banana lies on E5.
2. Press "Think ahead". Pick the chili, lay it on D5, and press "Skip her turn".
3. Press the right arrow key four times. The preview says "Folding 4 columns from the left", "chili
   onto banana" and "Your Monsoon, for 8!".
4. Press "Fold it!". Monsoon is listed under "Sealed inside" as yours, for 8.
5. Press "Play my first move". The trial ends, the chili goes on D5 for real, and she starts to
   think. Her reply differs from one try to the next, and she may well spoil the plan.

## The rules that must always hold

1. **A fold behaves as dough does.** Any crease can be folded from either side. The flap lands in
   mirror image with its layers reversed, and overhangs if it's more than half the sheet.
2. **Where two squares meet, their highest fillings touch.** The dough is paper thin, so a buried
   filling still counts.
3. **A touch fills the order that names it,** whoever made the fold. "Egg onto mince" needs the egg
   on the flap. Each player draws back up to three orders while the 18 recipes last.
4. **A tile has to go on dough,** and laying it never fills an order.
5. **Oil puts one edge out of bounds each turn,** with a turn's warning. Nobody may lift that edge
   or lay a tile along it, though a flap may land there.
6. **There's always a legal move,** until the parcel is four squares or fewer. Then it's sliced
   open.
7. **A dish pays its price if it ends the right way up,** and half if it doesn't. The player with
   the most coins wins the crown, and a tie crowns both.
8. **Neither player sees the other's hand or prices** until the slicing. She guesses at yours from
   your moves, and tries her own moves in imagined duels.
9. **Every fold is previewed,** hers included, and the preview shows exactly what will touch.
   Whatever it says of the ending, the slicing bears out if that fold is made.
10. **A trial tells the truth.** The same moves, made for real, give the same sheet and touches,
    fill the same orders of those you held, and bear out what the trial said of your pay.
11. **A trial gives nothing away.** Nothing in it, or in the "Two folds" hint, depends on her hand,
    her prices, the deck or the oil after next.
12. **Looking changes nothing.** A last fold's preview and a trial leave the duel, its save and your
    tally of wins as they were. During a trial she neither moves nor learns what you tried, and the
    band and the crowd ignore it.

## The other rules

### Secrets

- Prices go 8, 6, 4 through the deck, which makes the opening hands equal. So by counting draws you
  can tell what her orders are worth, but not which is which.
- If a fold serves a player several dishes, they're listed as on the menu, so that their order gives
  nothing away.
- Aloud, she guesses only as the crowd could, so she may name a recipe that she holds herself.

### The preview

- However you choose a fold, it's then on show with "Fold it!", until you do something to change
  that.
- An arrow takes over the preview only when the mouse moves onto it, with no drag under way. One
  that turns up under the mouse doesn't, even if the mouse then stirs within it. A page that has
  just loaded can't tell where the mouse was, so the mouse's first move never displaces a chosen
  fold.
- A screen reader is told of every preview once, yours or hers. A live region that's always on the
  page names the fold, and then reads the preview.

### The last fold

- Its preview, yours or hers, says "This is the last fold!" and then what your dishes would pay.
  That counts each dish as it would lie after the fold, including any that the fold serves.
- It says who would be crowned if every deal that fits what you've seen would end that way. For
  that, it counts her draws, and knows that she wasn't holding a recipe that touched without being
  served. It reads nothing into her choice of moves.
- Otherwise it says "The crown would depend on her secrets." If it said more, you could read off her
  hand or her prices by pointing at each fold in turn.

### Trials

- You can start a trial on your turn. You move for both players, with the usual controls, hints and
  rules, and the hints are always about your orders. You may skip her turn, but never your own.
- The oil is at the present edge on the first turn, and at the foretold one on the second, even if
  that turn is skipped. After that it's unknown, and forbids nothing.
- An order that you fill is replaced by a face-down card, which can't be filled. None is dealt
  beyond what the real dishes show to be left of the deck.
- A touch that she may hold is listed as a "maybe" dish, with no owner or price. Each recipe is
  listed only once, but the preview goes on warning of it, since she could have drawn it in between.
- A trial stops where the duel would, and crowns nobody. There, and in its last fold's preview, it
  says what your real and trial dishes would pay. It says "at least" if you had a face-down card
  before that fold, since the real moves might fill that order too.
- "Step back" undoes the latest turn. "Back to the duel", a reload or a new duel drops the trial. So
  does "Play my first move", which then lays that tile for real, or previews that fold.
- On your real turn, an order offers "Two folds: show" if it isn't ready, but a fold, a skip and a
  fold would fill it. That opens the trial, with the second fold previewed. It takes the pair that
  leaves the most squares. Ties go by the first fold and then the second, in the order top, right,
  bottom and left, and then to the narrower flap.

### The screen

- Without scrolling, you can see the whole sheet and its arrows, "Fold it!" once a fold is chosen,
  and all that a last fold says of the ending. That holds at 360 × 640, 375 × 667, 390 × 800,
  768 × 1024, 844 × 390 and 1366 × 768.
- On a short screen the scenery and the title give up room, and scrolling down reaches the rest. A
  phone on its side scrolls the rest beside the sheet, and goes back to the top when you choose a
  fold.
- Choosing a fold doesn't move the sheet or its arrows, with one exception under Limits.
- A flag lies wholly inside its dish's square and covers no other, so those on a crowded square
  shrink.

### Saving

The browser keeps the duel, your tally and the sound setting. A fold is saved from the moment that
its flap lifts. If several tabs finish one duel, its first ending counts.

## Limits

- Tabs play on by themselves, and a reload picks up the duel that moved last. So a move in an old
  tab replaces the save of one that had gone further.
- The page doesn't stop you from cheating. You could work out her hand from the saved seed, and if
  you reload during her preview she thinks again, and may choose another move.
- Starting a new duel during her last fold's preview leaves the old duel out of your tally.
- "She may hold" can name a recipe that earlier touches rule out.
- She thinks in a web worker, and waits for as long as its script takes to arrive.
- In forced colors, such as Windows' high contrast, the flags, the oil and most green + marks
  vanish.
- On a page that's scrolled to its very foot, the sheet shifts if a shorter preview replaces a
  longer.

## What's proved

These hold for every deal and move. None is about what the page draws, and those about what it does
rest on Stet's experimental model of a page.

- **Moves** keep rules 1 to 6, except that the way the folded sheet faces is only tested. A move
  that they forbid is refused and changes nothing, and her choice is always legal. No duel goes on
  forever.
- **Tiles and orders** are never copied. A laid tile comes from its bowl, and changes no other
  square. No recipe is ordered twice, and a filled order becomes one dish, whose two tiles never
  come apart.
- **The slicing** finds every dish once, and pays and crowns as rule 7 says.
- **Secrets.** A player's *outlook* has only their own orders and what the crowd has seen, which
  shows nothing of the hands but the recipes served, and to whom. She chooses from her outlook, with
  luck that tells her nothing of the deal. Trials and foretold crowns come from your outlook, and a
  preview's touches and pay from yours or a trial's.
- **The preview** lists exactly the pairs that will touch. It names just those orders of yours that
  the fold will fill, and warns of every one of hers that it will. In the real duel, the slicing
  pays you what it said, and agrees with any crown that it named.
- **Trials** keep rule 10, except that their pay is only tested. Any run of real moves can be tried,
  any oil that a trial knows is the real oil, and it draws no order. A skip only passes her turn and
  moves the oil, and stepping back undoes a turn exactly. The page starts no real move of yours
  during a trial.
- **"Two folds"** finds a pair just when two folds would fill the order and no one legal fold would.
  No other pair leaves more squares.
- **Saves.** A saved duel's moves are replayed in order, up to the first that isn't legal. She's
  asked to play gently just when the duel is marked as gentle. Counting a duel adds its one result
  to the tally, unless it's unfinished or its deal has been counted.

The compiler also checks that her remarks are given only what the crowd has seen, and that neither
they nor her thinking can read the page's state. Only the module `duel` holds both hands.

Three things are checked on every call instead, and the page panics if one is false: a move is still
legal when its flap lands, the duel is over before a view gets both hands, and a skipped turn is
hers.

## What's only tested

- **The page** draws and says what the rules work out, makes the fold that you previewed, and
  doesn't crash or hang. That covers its controls, the screens, the ceremony, when the band plays,
  the rest of rule 12, and the example above.
- **Slow models** check the way the folded sheet faces, that a crown is held back only when it
  depends on her secrets, and how "Two folds" breaks ties.
- **A trial's pay** and its "at least" are compared with the real slicing. Its maybe dishes and
  face-down cards are tested too.
- **The other hints** are tested, as are the list of dishes, which of them a fold turns over, and
  where the slice shows each one.
- **Deals and saves.** The deal is fair, a seed goes on dealing what it did, and a saved duel reads
  back on the same deal. The page counts a duel that ends, and keeps the strength that you chose.
- **The cook.** Tests cover her guesses, her fast copy of the rules, and that the page plays her
  move unchanged. With a tenth of her usual thinking, she wins at least 15 of 20 set duels against a
  simple computer player. She punishes a set blunder six times in six for the crown, and less than
  half the time when she's gentle.

Nothing tests the animations, how the band sounds, or her thinking on the page's own thread when a
worker can't start. No screen reader has been tried, and she hasn't been measured against people.

## The code

It's all in `site/src`, apart from the main style sheet, `site/style.css`.

| Where | What |
|-|-|
| `rules/` | The game, as plain values and functions |
| `rules/proofs/` | The longer proofs, and the lemmas that the rules' claims rest on |
| `cook/` | How she guesses and chooses |
| `duel`, `ceremony`, `logbook` | The duel under way, its slicing, and what's saved |
| `shown`, `ahead` | Whether the griddle has the duel or a trial, and the controls for trials |
| `aim`, `hover`, `drag`, `keys` | The move that you're readying, and the ways to choose it |
| `commentary`, `patter`, `advice`, `words` | What the preview, the cook and the toasts say |
| `band`, `speaker` | The sounds |
| `views/`, `layout`, `art/` | The markup with its style sheets, scrolling, and the pictures |

The tests share four files of helpers. `rules/notation.tests` reads moves such as "chili on D5, left
4", `rules/drawn.tests` writes sheets as text, `rules/duels.tests` makes duels to start from, and
`visit.tests` opens and reads the page. The spec functions, the tests' slow models and the cook's
`Sketch` repeat the rules on purpose. Keep them apart from the code, or one slip would change both.

The page uses Stet's look, icons, dialog, tabs, toasts, tooltips and shortcuts. It leaves out
extra/data_table, since the recipes and scores are short lists of pictures with nothing to sort or
filter. It leaves out extra/undo too, since a trial has no redo, and already keeps its turns to list
them.
