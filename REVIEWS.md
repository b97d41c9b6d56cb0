# Reviews

## 2027-01-09, at 7359180

I played the built page in Chromium, by mouse, keys and an emulated touch screen. Some 5,400 random
steps on the five dragons agreed with a separate model of sewing, chalk, last rings, loops, clues,
hints, rivals, Undo and saving. I also tried double presses, a held Enter, a pinch zoom, the replay's
slider, full storage, two tabs, the Back button, a killed browser and 47 screen sizes. I compared
each dragon's first 1,000 threads, and timed 300 new puzzles of each. The slowest took 0.4 s.

### Bugs

**1. On a touch screen, a hint moves the buttons, and a second tap can land on another one.**

- **Input:** on a 390 by 844 touch screen, open Elder no. 29, and take 15 hints by Sew it for me.
  Tap Hint. Then tap near the bottom edge of Undo twice, in one place, 0.6 s apart.
- **Right answer:** two moves are undone. README.md says that the toolbar, Chalk, a hint's buttons
  and the row of dragons stay put, so that a second click never lands on one by surprise.
- **What it did:** the hint pushed them down by 29 pixels, and the first Undo pulled them back. The
  second tap chose the Hatchling, and a change of dragon clears the Undo history.
- At that same hint, a second tap low on Show why or Sew it for me flips the cloth, and one high on
  Hint presses Show why. They move by 30 pixels at 320 by 568 and at 667 by 375. Ordinary hints move
  them by 6, as the first one on Hatchling no. 1 does at 390 by 844. With a mouse at that size,
  nothing moves.

**2. New puzzle can hide the very same thread again.**

- **Input:** on Hatchling no. 72, sew a stitch, and press New puzzle and then Leave it. Solve no. 73,
  and compare its thread with no. 72's.
- **Right answer:** another thread. The dialog says "The same dragon gets a different hidden
  thread", and README.md says that New puzzle hides another.
- **What it did:** all 17 hidden stitches are the same, and only the clues differ. So it goes for
  Hatchling 196 and 197, and Sea Serpent 122 and 123.
- A thread comes back much sooner with a puzzle between: Hatchling no. 7 has no. 5's. Of the
  Hatchling's first 30 puzzles, 6 repeat an earlier thread, and of its first 100, 51 do.

### For the owner to decide

README.md names all of these but the last. I saw each one.

- **Start over can lose a game for good.** With 16 of 17 sewn, press Start over, look at another
  dragon and come back. It never asked, and Undo can't bring the stitches back.
- **New puzzle drops a solved thread without asking,** and there's no way back to an earlier number.
  A double click went from a solved no. 1 to no. 3.
- **A save that's cut short starts all five dragons afresh,** and the page says nothing about it.
- **A killed browser loses moves.** Two of three stitches were gone, though they'd been sewn 8 s
  before.
- **Two tabs that save at the same instant can lose a move,** even on different dragons. A script did
  that 9 times in 15, and never when the tabs took turns, so one player is unlikely to.
- **A last ring that would close a loop early isn't sewn,** though the ticket says that the last ring
  is. The page follows SPEC.md, and flags it. On Hatchling no. 1, chalk D9 to G9, A4 to A3 and A4 to
  C2.
- **On a phone, Leave it can open right under the finger that tapped New puzzle,** as at 390 by 664
  with the page scrolled by 417. A second tap after 0.35 s was ignored, but one after 0.45 s threw
  away 12 stitches, with no Undo.

## 2027-01-09, at c37a5f3

I played the released page in Chromium, and looked where the review above didn't: the browser's own
settings, narrow windows by keys, storage that's blocked or that recovers, keys behind a dialog,
drags that leave the cloth, and a processor six times slower. A separate solver read 225 puzzles off
the page, with numbers up to 2^53 - 2, and each had exactly one answer. I sewed 25 of those by mouse,
and their replays were in the true order. I found no fault in the rules. The code hasn't changed, so
the two bugs above are still open.

### Bugs

**1. After one failed save, play in another tab stops this tab from saving, even once there's room.**

- **Input:** on Hatchling no. 1, sew F1 to F3. Fill the site's local storage, as I did from a script.
  Sew B7 to A4, and dismiss the notice that it couldn't be saved. Free the storage. In a second tab,
  sew a stitch on the Elder, and close that tab. In the first, finish the Hatchling by hints, sew
  three stitches on the Wyvern, and reload.
- **Right answer:** the Hatchling has 17 stitches and the Wyvern 3, as they do without the second
  tab. README.md says that play on a different dragon in another tab disturbs nothing.
- **What it did:** the Hatchling came back with 1 stitch, and the Wyvern with none. Nothing had been
  saved since the failure, and the notice never came back. It's rare, since a save has to fail first.

**2. With reduced motion, a double click on the front unpicks a stitch that the player can't see.**

- **Input:** have the system ask for reduced motion. On Hatchling no. 1, sew F3 to F6, and reload.
  Double-click the front where that stitch will lie once the cloth is turned, which is at (360, 366)
  in a 1280 by 800 window.
- **Right answer:** the cloth flips and keeps its stitches, as it does without that setting. Both
  clicks were meant for the front.
- **What it did:** the first click flipped the cloth, and the second unpicked the stitch and saved
  that. No message says so. A solved dragon went to 16 of 17, with the clicks 0.05 to 0.45 s apart,
  and a double tap on a touch screen unpicks too. Undo brings it back, if the player notices.

**3. In a narrow window, F turns the front up and scrolls it off the screen.**

- **Input:** in a 683 by 650 window, which is half of a small laptop's screen, press F, and then F
  again.
- **Right answer:** the front of the dragon is in view, as the back was. That's what flipping is for.
- **What it did:** the page jumped down by 548 pixels, and left only the bottom 62 of the hoop's 514.
  It's the same at 800 by 600 and 768 by 730, and at 600 by 500 none of the hoop is left.

**4. In a dark high-contrast theme, the keyboard's place on the cloth can't be seen.**

- **Input:** turn on forced colors with a dark scheme, as Windows' contrast themes do. I emulated
  that. Press F, and then the left arrow.
- **Right answer:** C2 is plainly marked, as it is in the ordinary colors. Sewing by keys depends on
  that mark.
- **What it did:** the cloth turns black, and the mark stays #111, so C2 looks like any other hole.
  The rings are a faint navy, and the clues' squares all but vanish. A light theme is fine.

**5. With the browser's font size at Small, a hint moves the toolbar and spills out of the panel.**

- **Input:** set Chromium's font size to Small, which is 12. With a mouse at 1280 by 800, press Hint
  on an empty Hatchling no. 1.
- **Right answer:** the toolbar stays put, as README.md says, and the panel holds its contents.
- **What it did:** the toolbar dropped by 13 pixels, and the hint's buttons stuck out of the panel by
  34. At Elder no. 29's sixteenth hint it drops by 34, so a second click on Undo misses.

### For the owner to decide

I saw each of these.

- **A last ring's message names only one broken clue, which may not be the one that it broke.**
  README.md says "any clue that's broken". On Hatchling no. 1, sew C4 to C2 and B7 to A4, and chalk
  A4 to A3, C2 and C4. A4 to B7 is sewn and overfills A5–B6, but the message names only C4's length.
- **In a narrow window, a refusal's reason starts below the screen.** At 683 by 650, drag F3 to G7.
  Nothing is sewn, and the message is 68 pixels out of sight until the player scrolls.
- **A reload opens the dragon that any tab chose last.** A tab on the Hatchling came back on the
  Wyvern, which another tab had picked.
- **The browser's font size doesn't reach the messages.** At Very large, the headings and the legend
  grow, but hints and refusals don't.
