# Reviews

## 2027-01-09, at 7359180

I played the built page in Chromium, by mouse, keys and an emulated touch screen. Some 5,400 random
steps on the five dragons agreed with a separate model of sewing, chalk, last rings, loops, clues,
hints, rivals, Undo and saving. I also tried double presses, a held Enter, a pinch zoom, the replay's
slider, full storage, two tabs, the Back button, a killed browser and 47 screen sizes. I compared
each dragon's first 1,000 threads, and timed 300 new puzzles of each. The slowest took 0.4 s.

### Bugs

**1. On a touch screen, a hint moves the buttons, and a second tap can land on another one.**

- **Input:** on a 390 by 844 touch screen, open Elder no. 29, and take 15 hints by Sew it for me.
  Tap Hint. Then tap near the bottom edge of Undo twice, in one place, 0.6 s apart.
- **Right answer:** two moves are undone. README.md says that the toolbar, Chalk, a hint's buttons
  and the row of dragons stay put, so that a second click never lands on one by surprise.
- **What it did:** the hint pushed them down by 29 pixels, and the first Undo pulled them back. The
  second tap chose the Hatchling, and a change of dragon clears the Undo history.
- At that same hint, a second tap low on Show why or Sew it for me flips the cloth, and one high on
  Hint presses Show why. They move by 30 pixels at 320 by 568 and at 667 by 375. Ordinary hints move
  them by 6, as the first one on Hatchling no. 1 does at 390 by 844. With a mouse at that size,
  nothing moves.

**2. New puzzle can hide the very same thread again.**

- **Input:** on Hatchling no. 72, sew a stitch, and press New puzzle and then Leave it. Solve no. 73,
  and compare its thread with no. 72's.
- **Right answer:** another thread. The dialog says "The same dragon gets a different hidden
  thread", and README.md says that New puzzle hides another.
- **What it did:** all 17 hidden stitches are the same, and only the clues differ. So it goes for
  Hatchling 196 and 197, and Sea Serpent 122 and 123.
- A thread comes back much sooner with a puzzle between: Hatchling no. 7 has no. 5's. Of the
  Hatchling's first 30 puzzles, 6 repeat an earlier thread, and of its first 100, 51 do.

### For the owner to decide

README.md names all of these but the last. I saw each one.

- **Start over can lose a game for good.** With 16 of 17 sewn, press Start over, look at another
  dragon and come back. It never asked, and Undo can't bring the stitches back.
- **New puzzle drops a solved thread without asking,** and there's no way back to an earlier number.
  A double click went from a solved no. 1 to no. 3.
- **A save that's cut short starts all five dragons afresh,** and the page says nothing about it.
- **A killed browser loses moves.** Two of three stitches were gone, though they'd been sewn 8 s
  before.
- **Two tabs that save at the same instant can lose a move,** even on different dragons. A script did
  that 9 times in 15, and never when the tabs took turns, so one player is unlikely to.
- **A last ring that would close a loop early isn't sewn,** though the ticket says that the last ring
  is. The page follows SPEC.md, and flags it. On Hatchling no. 1, chalk D9 to G9, A4 to A3 and A4 to
  C2.
- **On a phone, Leave it can open right under the finger that tapped New puzzle,** as at 390 by 664
  with the page scrolled by 417. A second tap after 0.35 s was ignored, but one after 0.45 s threw
  away 12 stitches, with no Undo.
