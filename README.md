# The Last Fold

A tile duel at a Zanzibar night market. You and Mama Zuhura, the reigning cook, share one sheet of
dough, and score by folding the right fillings onto each other. A duel takes a few minutes.

It's a web page of HTML and SVG, written in Stet. Stet's pages are experimental, and this one has
only been tried in Chromium.

    stet run --watch                  # serves it at http://127.0.0.1:8080
    stet prove --thorough
    stet test --thorough --scripts

## How to play

- **Lay a tile:** pick a filling, and then a square. A green + marks a square that lines up an order.
  Point at it, or focus it, to see which.
- **Or fold:** drag the dough or press an arrow, look at what will touch, and press "Fold it!". If
  the flap overhangs, the griddle says by how much, and the small picture beside it shows the rest.
- **The last fold's preview** says what your dishes would pay and, if you could know it, who would be
  crowned.
- **From the keyboard,** 1 to 6 pick a filling, the arrows move it or choose a fold, Enter lays and F
  folds. Shift and an arrow looks at the next square, and lists its layers if it's thick.
- **Think ahead** (T) tries out moves on a scratch sheet. There, S skips her turn, Z steps back, B goes
  back to the duel, and P plays your first move.
- She plays for the crown unless you choose "Gently, please" under New duel.

## The rules that it keeps

1. **A fold behaves as dough does.** Any crease can be folded from either side. The flap lands in
   mirror image with its layers reversed, and overhangs if it's more than half the sheet.
2. **Where two squares meet, their highest fillings touch.** The dough is paper thin, so a buried
   filling still counts. That's how an onion in the far corner can be two folds from glory.
3. **Every fold is previewed,** hers included, and the preview shows exactly what will touch.
4. **A touch fills the order that names it,** whoever made the fold. "Egg onto mince" needs the egg
   on the flap. Each player holds three secret orders, and draws more while the 18 recipes last.
   Laying a tile never fills an order, and a tile has to go on dough.
5. **Oil puts one edge out of bounds each turn,** with a turn's warning. Nobody may lift that edge or
   lay a tile along it, though a flap may land there.
6. **There's always a legal move,** until the parcel is four squares or fewer and is sliced.
7. **A dish pays its price if it ends the right way up,** and half if it doesn't. The most coins wins,
   and a tie crowns both. Neither player sees the other's prices until the slicing. Prices go 8, 6, 4
   through the deck, which makes the opening hands equal. So a guest who counts draws knows what her
   orders are worth, but not which is which.
8. **The cook never sees your hand.** She guesses at it from your moves, and then tries her own
   in imagined duels. If a fold serves a player several dishes, they're listed as on the menu, so
   their order gives nothing away. Aloud, she guesses only as the crowd could, so she may name a
   recipe that she holds herself.

A flag on the sheet marks each dish. It lies wholly inside its dish's square and covers no other
flag, so the flags on a crowded square shrink.

The duel, your tally and the sound setting are kept in the browser. A fold is kept from the moment
that its flap lifts.

### The preview

**A fold that you've chosen stays on show until you do something to change it.**

- **However a fold is chosen,** it's then the one on show, with "Fold it!".
- **An arrow takes over the preview** only when the mouse moves onto it, with no drag under way. One
  that turns up under the mouse doesn't, even if the mouse then stirs within it. Clicking an arrow
  chooses it. A page that has just loaded can't tell where the mouse was, so its first move never
  displaces a chosen fold.
- **Without scrolling,** the screen has the whole sheet and its arrows, "Fold it!" once a fold is
  chosen, and a last fold's warning and sentences. That holds at 360 × 640, 375 × 667, 390 × 800,
  768 × 1024, 844 × 390 and 1366 × 768. The scenery and the title give up room on a short screen, and
  scrolling down reaches the rest. A phone on its side scrolls that beside the sheet, and goes back to
  the top when you choose a fold.
- **Choosing a fold doesn't move the sheet or its arrows.** The exception is a page that's scrolled to
  its very foot, which the browser scrolls back if a shorter preview replaces a longer one.
- **A screen reader is told of every preview once,** yours or hers: which fold it is, and then what the
  preview says of it. That's a change in a live region that's always on the page.

### The last fold

Two rules always hold:

1. **Whatever a preview says of the ending, the slicing bears out** if that fold is made. What a trial
   says of your pay, the same moves made for real bear out.
2. **Looking at a last fold changes nothing.** The duel, its save and the tally stay as they were.

Its preview, yours or hers, begins with "This is the last fold!", and goes on:

- **"Your dishes would pay 12 coins."** That counts each as it would lie after the fold, including any
  that the fold serves. A trial counts your real and trial dishes, and says nothing of the crown. If
  you have a face-down card it says "at least 12 coins", since the real moves might fill that too.
- **"You would win the crown.", "She would keep the crown." or "You would share the crown."** It says
  so when every deal that fits what you've seen would end that way. It counts her draws, and knows
  that she wasn't holding a recipe that touched without being served. It reads nothing into her
  choice of moves.
- **Otherwise, "The crown would depend on her secrets."** Her secrets come first, since a guest could
  read her prices or her hand off the answers by pointing at each fold in turn.

### Thinking ahead

On your turn you can put a scratch copy of the duel on the griddle, and play a trial on it. Three
rules always hold:

1. **A trial tells the truth.** The same moves, made for real, give the same sheet and touches, and
   fill the same orders of those you held.
2. **A trial gives nothing away.** Nothing in it, or in "Two folds", depends on her hand, her prices,
   the deck or the oil after next.
3. **Thinking ahead changes nothing.** The duel, its save and the tally stay as they were, and she
   neither moves nor learns what you tried. The band and the crowd ignore a trial too.

It goes like this:

- **You move for both of you in turn,** with the usual controls, hints, previews and rules. You may
  skip her turn, but never your own. The hints are about your orders, whoever is moving.
- **The oil** is the present edge on the first turn, and the foretold one on the second, even if that
  turn is skipped. After that it's unknown, and forbids nothing.
- **Anyone's fold fills your orders.** Their replacements stay face down, and can't be filled. None is
  dealt beyond what the real dishes show to be left of the 18 recipes.
- **A touch that she may hold is a "maybe" dish,** with no owner or price. Only a recipe's first is
  listed. The preview goes on warning of that recipe, since she could have drawn it in between.
- **At four squares or fewer it stops,** and says what your real and trial dishes would pay. It says
  "at least" if you had a face-down card before the last fold was made.
- **"Step back"** undoes the latest turn. "Back to the duel", a reload or a new duel drops the trial.
  So does "Play my first move", which then lays that tile for real, or previews that fold.
- **"Two folds: show"** is offered on your real turn, for an order that isn't ready but that a fold, a
  skip and a fold would fill. It opens that trial, with the second fold previewed. It takes the pair
  that leaves the most squares. Ties go by the first fold and then the second: top, right, bottom,
  left, and then the narrower flap.

### Limits

- **Tabs play on by themselves.** A reload picks up the duel that moved last, so a move in an old tab
  replaces the save of one that had gone further. If several tabs finish one duel, its first ending
  counts.
- **The page doesn't stop a guest from cheating.** You could work out her hand from the seed that's
  saved in your browser. And if you reload during her preview she thinks again, and may choose
  another move.

## What's proved

These hold for every deal and move. They leave three things to the tests: that the page never crashes
or hangs, that it draws what the rules work out, and that it makes the fold that you previewed.

**Moves** (`rules/grid`, `stack`, `sheet`, `board` and `game`)

- A fold brings together just the squares that are mirror images in its crease. Each keeps all its
  layers, and the lifted one's are on top and reversed. The bowls stay as they were.
- Laying moves one tile of the chosen filling from its bowl to the top of the chosen square. It
  changes no other square or bowl, and fills no order.
- Until the duel is over, you may fold any edge but the oily one, along any crease. Or you may lay a
  tile from the bowls on dough that's clear of the oil. Any other move is refused, and changes
  nothing.
- After a move the turn passes, and the oil goes where it was foretold.
- An unfinished duel always has a legal fold. Every move uses up a tile or shrinks the sheet, so a
  duel can't go on forever. The move that the cook chooses is legal (`cook/mind`).

**The preview** (`rules/sheet` and `preview`)

- It lists every pair of fillings that the fold will bring together, and no other.
- It names just those orders of yours that the fold will fill, and warns of every order of hers that
  it will.

**Orders and coins** (`rules/game`, `seat` and `slice`)

- A move fills exactly the orders, in either hand, that its touches make. Each player keeps the rest,
  and draws back up to three while the deck lasts. No recipe is ordered twice.
- Each filled order becomes one dish of its owner's. Its two tiles never come apart, and no tile is
  ever in two places.
- The slicing finds every dish once. A player is paid for each order that they filled, and for
  nothing else: its price if it lies the right way up, and half if it doesn't. The most coins wins.

**The last fold** (`rules/ending`, `reckoning` and `rules/proofs/foretelling`)

- In the real duel, the slicing pays you just the coins that the preview said. A trial's figure is
  only tested.
- If the preview says who would be crowned, the slicing agrees. That it says so whenever you could
  know is only tested.

**Secrets** (`rules/proofs/secrecy` and `app`)

- A player is told only their own orders and what the crowd has seen. That's called their *outlook*.
  It leaves out the other's hand and prices, the deck, and the oil after next.
- All that the crowd sees of the hands is which recipes each move filled, and for whom. A player can
  still reason from that: a touch that serves nothing shows that nobody held that recipe, and
  counting draws can settle a price.
- The cook chooses her move from her own outlook. Her luck is drawn afresh, so it tells her nothing
  of the deal. That the page then plays her move unchanged is only tested.
- Every trial starts from your outlook, and every preview is worked out from your outlook or a
  trial's. A last fold's crown is worked out from your outlook alone.

The compiler also checks that her remarks are given only what the crowd has seen, and that neither
they nor her thinking can read the page's state. Only the module `duel` holds both hands. Until the
duel is over, it gives the views, trials and "Two folds" just your outlook. Claims about what the page
does rest on Stet's experimental model of a page.

**Thinking ahead** (`rules/trial`, `rules/proofs/trying`, `rules/plans`, `shown` and `app`)

- Any run of moves that can be made for real can be tried. It gives the same sheet, bowls and
  touches, and fills the same orders of those you held. Any oil that the trial knows is the real oil.
- A trial draws no order, and foretells no more oil. A skip passes her turn and moves the oil, and
  leaves the sheet, the bowls and your orders alone. Stepping back undoes a move or a skip exactly.
- The page starts no real move of yours while a trial is on the griddle.
- "Two folds" finds a pair just when no one legal fold would fill the order, but two in a row would.
  The first is legal and doesn't end the duel, and the second ignores her turn and the oil. No other
  such pair leaves more squares.

**What's saved** (`logbook` and `app`)

- A saved duel's moves are replayed in order, up to the first that isn't legal. That they're replayed
  on the same deal is only tested.
- The cook is asked to play gently if a duel is marked as gentle, and otherwise for the crown. That
  the mark is the one that you chose, and that she plays as asked, are only tested.
- Counting a finished duel adds one to the wins, the losses or the ties, as its slicing decides, and
  leaves the others. An unfinished duel adds nothing, and nor does a deal that has been counted. That
  the page has every duel counted is only tested.

## What's only tested

- That the folded sheet faces the right way. Runs of folds are compared with a separate model that
  swings each layer through space.
- That the deal is fair, that a seed goes on dealing what it did, and that a duel reads back from its
  saved text.
- The layer and column at which the slice shows each filling and dish.
- The preview's remarks on what turns over, the list of dishes during a duel, and the hints.
- That a last fold's crown is held back only when it depends on her secrets. That's compared with a
  model that deals her every hand that fits.
- The last fold's sentences, and that looking at them changes nothing.
- That one live region has all of a preview's words. No screen reader has been tried.
- What's on screen at each of the six sizes, and that choosing a fold doesn't move the sheet.
- That a chosen fold stays on show. That's tried on random runs of pointing, keys, trials and drags.
- A trial's maybe dishes and its face-down cards. That the save, the tally and her remarks stay as
  they were, and that she waits.
- What a trial would pay, and when it says "at least". That's compared with the real slicing, for
  trials from each of your turns in random duels.
- How "Two folds" breaks ties. Its answers are compared with a model that plays every such trial.
- The cook's guesses, and her fast copy of the rules.
- Her strength. With a tenth of her usual thinking, she wins at least 15 of 20 set duels against a
  simple computer player. On the page, she punishes a set blunder six times in six for the crown, and
  less than half the time when she's gentle. She hasn't been measured against people.
- All that the page draws and does: the preview's marks, the flags, dragging, the keys, saving, the
  ceremony and the phone layout. That includes when the band plays, but not how it sounds. The
  animations aren't tested, and nor is her thinking on the page's own thread when a worker can't start.

## What's checked as it runs

The page checks that a move is still legal when its flap lands, and that the duel is over before
a view is given both hands. It also checks that a turn that's skipped is hers. It panics if not.

## The code

It's all in `site/src`.

| Where | What |
|-|-|
| `rules/` | The game, as plain values and functions |
| `rules/proofs/` | The proofs about secrets, trials and the last fold, and the lemmas that the rules' claims rest on |
| `cook/` | How she guesses and chooses |
| `art/` | The pictures and the font, as text in eight inks |
| `duel`, `aim`, `keys`, `ceremony` | The page's state |
| `shown`, `ahead` | Whether the griddle has the duel or a trial, and the controls for thinking ahead |
| `logbook`, `patter`, `band`, `speaker` | What's saved, what she says, and the sounds |
| `views/` | The markup, with a style sheet beside each file |

The page uses Stet's look, icons, dialog, tabs, toasts, tooltips and shortcuts. It leaves out
extra/data_table, since the recipes and scores are short lists of pictures with nothing to sort or
filter. It leaves out extra/undo too, since a trial has no redo, and already keeps its turns to list
them.
