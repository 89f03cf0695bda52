# Reviews

## 2027-01-08, at af355e5

One small bug, in what a phone draws. I found no wrong sheet, touch, score, crown or tally.

Moves alternate, and yours is first. "Right 1" is a fold of 1 column from the right.

### What I tried

All of it was on the built page in Chromium. Sheets, previews and scores were compared with a model
of the rules that I wrote separately.

- 18 whole duels against her, at both strengths: six each by mouse, touch and keyboard.
- 558 previews of last folds, real and in trials, at both 390 × 800 and 1366 × 768. Most came from
  crowded duels, of up to 15 dishes. Each was true, on screen, and took under a quarter of a second.
- The whole ceremony for 15 dishes, dragging, double clicks, keys behind a dialog, and 3,000 random
  keys and clicks.
- Two tabs, reloads and a new duel during her preview, and full storage, which the page warns of.
- Slips planted in a copy, to see which the claims catch. README.md now names those that they miss.

### Bugs

**1. On a phone, a dish's flag is drawn on the wrong square.**

- **Input:** at 390 × 800, on the deal with seed 28, play chili on H3, right 1, chocolate on F3,
  right 1, egg on E3 and right 1. To set that up, save `{"seed":28}` as `duel` in local storage,
  reload, and make the six moves under "Think ahead". It's the same when they're the real duel's.
- **Right answer:** all three flags stand on E3, which holds all three dishes. A flag is how the
  griddle shows where a dish lies, and so which folds will turn it over and halve it.
- **What it did:** Hidden Sun's flag stands on E4, which is plain dough. So bottom 5 looks as if it
  would turn her dish over, and it doesn't. The preview's sentences are right.
- **With more dishes it goes further.** On seed 44, play egg on B3, left 1, chili on B3, chili on G3,
  right 1, left 1, banana on A6, left 1, chocolate on B3, left 1, chocolate on B3, left 1, banana on
  B5 and right 1. Of A3's five flags, two stand on A4, and one on A5, over that square's own flag. At
  1366 × 768 all five are on A3.

### For the owner to decide

README.md names or implies the first five. I tried each.

1. **An old tab overwrites a newer duel, without warning.** Open a duel in two tabs. In the second,
   start a new duel and play a turn. Make one move in the first, and reload the second. The new duel
   is gone for good.
2. **A screen reader may never hear her preview, or your first.** The ticket asks that it announce
   the last fold's sentences, and README.md says that it does. But their live region arrives with the
   text already in it, which readers often skip. During her last fold's preview, the only live region
   that changed said "She’s about to fold". On your first arrow key none changed, and on the second
   the preview's did. I watched the page's changes, and had no screen reader to try.
3. **The crown isn't always named,** though the ticket asks for one of three sentences every time.
   That's README.md's open question. The fourth sentence came in 66 of my 279 real previews.
4. **A trial's last fold can say less than the slicing pays.** On seed 1, after left 6, right 4, top 3
   and bottom 3, try bottom 1 and right 1, and preview bottom 1. It says "Your dishes would pay 6
   coins." The same moves for real pay 9, since they fill an order that the trial keeps face down.
   That follows the rules for trials, but the sentence doesn't say "at least".
5. **A loss can be dodged once her preview has announced it.** On seed 5, play top 4, right 5,
   bottom 3, top 2 and bottom 1. While it says "She would keep the crown.", start a new duel, and the
   tally counts nothing. Or reload, and she chooses again: four tries gave three different folds.
6. **At other sizes the last fold's warning is off the screen,** along with "Fold it!" or just below
   it. I saw that at 360 × 640, 768 × 1024 and 844 × 390. A second tap on the arrow still folds, so a
   guest can end the duel without seeing the warning. The ticket names only the two sizes that work.

## 2027-01-08, at d6f38b6

One bug, in which fold is on show when the mouse and the keys are used together. This review looked
where the one above didn't, and doesn't repeat its findings. Moves are written and set up as there.

### What I tried

All but the last line was on the built page in Chromium.

- A mouse left resting on the griddle while the keys are used, and drags that end off the sheet.
- 138 positions from crowded duels, against a model that I wrote separately: the green + for every
  filling in stock, "Ready" and "Two folds", and the marks and small picture of 1,864 previews. Also
  where 46 slices, of up to 20 layers, draw each filling and dish. All were right.
- Every shape of sheet, at eight sizes from 320 × 568 to 2560 × 1440. No arrow, square or button was
  covered at its middle, and nothing scrolled sideways. Double taps on a trial's buttons, at four
  sizes, made no real move by accident.
- Her worker missing, refused, cut off or slow, the network gone, and a processor six times slower.
- Help and New duel open as her last fold lands. Leaving and coming back, and a frozen tab, with a
  flap in the air. Damaged saves, an older tally, blocked storage, Caps Lock and Ctrl+F.
- 662 of her gentle choices in crowded duels, in a test that I didn't commit. None panicked.

### Bugs

**1. With the mouse at rest on the griddle, "Play my first move" can preview another fold, and F then
makes that one for real.**

- **Input:** at 1366 × 768, on seed 5, after the real moves left 4, right 2, bottom 4 and bottom 1.
  Leave the mouse over the arrow for top 1, and don't touch it again. Press T, Up, Up and F, which
  tries bottom 2. When that has landed, press P and then F.
- **Right answer:** P previews bottom 2, since README.md and Help say that it previews the trial's
  first fold. F makes it, and you win by 6 to 0. That's what the same keys do with the mouse elsewhere.
- **What it did:** P previewed top 1, which was never tried, and offered no "Fold it!". F made top 1,
  the duel ended 0 to 0, and the tally counted a tie. The preview did name top 1, so only a guest who
  reads it again would notice.
- **It also happens to a guest who makes the trial by mouse.** At the start of seed 5, try top 2,
  point at the scratch sheet's arrow for top 2, and press P and F. The real move is top 3.
- **A drag can end the same way.** At the start of seed 5, drag A4 to the right, and let go just past
  the sheet, over the arrow for bottom 4. The preview is of left 4 until you let go, and then of
  bottom 4, which F makes.

### For the owner to decide

1. **The preview warns of orders that she can't hold.** On seed 5, play chili on D5, banana on F1,
   left 4, top 4, right 3 and chili on C2, and preview top 1. It says "She may hold Kachumbari". But
   right 3 put onion onto chili without serving it, and she hasn't drawn since. The claim allows this
   warning, though the last fold's crown does use such reasoning. It could put a guest off a safe fold.
2. **She waits for as long as her worker's script takes to arrive.** It's fetched on her first turn.
   When I held that request for 90 seconds, the page said "She’s thinking…" for 91, with no other word.
   When the request fails outright, she moves in the usual time.
3. **In forced colors, as with Windows' high contrast, the griddle loses its marks.** The dishes' flags
   and the red strip of oil vanish, and a green + shows only against a filling. Next turn's dashed edge
   stays, so the only edge that's marked is one that's still allowed. The words beside it stay right.
