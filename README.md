# The Back of the Dragon

This is a puzzle for the browser. A dragon is embroidered with one gold thread, which goes front,
back, front, back. You can see the front. Flip the cloth and work out the back, and the finished
thread sews the dragon again in its true order, and wakes it. There are five dragons, of 17 to 44
stitches, and each has many puzzles.

## Running it

The page is written in Stet, whose pages are experimental. It needs Node 22.15 or later, and its
tests need Chromium too. Run these from the top of the project.

    stet run --watch                  # Serves the page at http://127.0.0.1:8080.
    stet test site/src/chalk.tests    # Runs one file's tests.
    stet prove --thorough             # Proves the claims, in about a minute.
    stet test --thorough --scripts    # Runs every test, in about six minutes.
    stet release                      # Writes the site to site/dist.

A change has to pass both of the commands that say `--thorough`.

## How to play

On the back, the dashes show where the visible stitches are. A gold **bead** is where one ends, and
a **ring** is where one starts. Most holes have both. Your job is to join each bead to a ring with a
hidden stitch. Drag from the bead to the ring, or tap one and then the other. Tap a hidden stitch to
unpick it.

**Chalk** swaps the needle for chalk, which crosses out the stitches that you've ruled out, and sews
a bead's last one for you. **Hint** says where to look and why, or points out a wrong stitch or
cross. **New puzzle** hides another thread behind the same dragon. **Play with the keyboard** lists
the keys.

### The first few moves

The page first opens on Hatchling no. 1. A hole is named by the letter above it and the number
beside it. The back is a mirror image, so column A is at the right.

1. Press **Flip to the back**, and let the cloth finish turning.
2. The bead at F1 has a 2 on it, and the only ring that's two steps away is F3. Drag from F1 to F3.
   The panel says "Sewn 1 of 17".
3. Tap the bead at A3, which has a 4. Only the ring at E3 lights up, so tap that.
4. The bead at E3 has a 2, which leaves it only E5. Drag from E3 to E5.
5. Now try a wrong stitch, by dragging from F3 to F1. It's refused, since it would close a loop with
   only 2 of the 17 visible stitches, and that loop is drawn in red.
6. The bead at D9 can reach just G9 and B7. A visible stitch runs from G9 to D9, so going back to G9
   would close a loop too. Press **Chalk**, and drag from D9 to G9 to cross that out. The page says
   "D9 to B7 is sewn, since it was the only one left for that bead."
7. Press **Chalk** again to take the needle back. Four stitches are sewn, and **Hint** will show you
   where to look next.

## The rules

### Sewing

- The thread strictly alternates front and back, and uses every visible stitch exactly once. Each
  has a direction. The last hidden stitch returns to the first visible one, to make a single loop.
- A hidden stitch never exceeds the reach. Its length is counted as embroiderers count holes: the
  steps across plus the steps up or down. It can't come up through the hole that it went down.
- A stitch that would close a loop too early is refused, and the whole loop is drawn in red.
- A number on a bead is the exact length of the hidden stitch that leaves it.
- A number in a square is how many hidden stitches pass through its inside. Running along an edge or
  touching a corner doesn't count.
- A stitch that breaks a clue is allowed, and the clue turns red. However many are red, a message
  names just one, which may not be one that the last stitch broke.

### Chalk

- The page opens with the needle, and only Chalk or C changes the tool. That keeps hold of a bead,
  and leaves a hint showing.
- With chalk in hand, whatever would sew a stitch crosses it out, or rubs out the cross that's there.
  The opposite direction is another stitch.
- Chalk never unpicks. So a tap on a thread, or Delete, is refused, and a held stitch has no
  Unpick it.
- Any stitch within reach can be crossed out, so chalk shows a bead's whole reach, whatever its
  number. But no stitch is ever both sewn and crossed out. Chalk refuses one that's sewn, and the
  needle refuses one that's crossed out, if it has no other reason to. Where a save has both, the
  stitch stays.
- A loose bead has a mark toward each ring that's crossed out for it, and its label lists them. A
  sewn bead's are hidden until it's held or unpicked. A held bead's rings are crossed too. Marks
  that would hide each other are eased apart.
- Chalk on a solved cloth doesn't start the replay again.

### The last ring

- A ring is **open** to a loose bead if it's at another hole within reach, no thread comes up there,
  it's at the bead's exact length if the bead has a number, and that stitch isn't crossed out.
  Squares and loops have no say.
- When the player draws a cross that takes its bead from two open rings to one, the stitch to that
  ring is sewn, right or wrong. No other bead is sewn, and nothing else sets this off: not rubbing
  out, Chalk them, sewing, unpicking or opening a save.
- The message names the stitch as the only one left, and then a broken clue if there is one. Chalk
  stays in hand, and the bead keeps its crosses.
- A last ring that would close a loop too early is refused as any such stitch is. The cross stays,
  and the message says why the stitch isn't sewn.

### Hints

- A wrong stitch comes first, and then a cross on a stitch of the answer. Otherwise chalk makes no
  difference to a hint. Its buttons work with either tool.
- A hint is about a bead, a ring or a square. Its **rivals** are the stitches within reach, from a
  loose bead to a free ring, that leave that bead, reach that ring or cross that square, and that a
  clue or an early loop forbids.
- **Show why** goes round the rivals, and gives the first reason that's true of each: the wrong
  length, an overfilled square, or an early loop.
- **Chalk them** crosses them all out, and never crosses out a stitch of the answer.
- A hint's circle is plain at every moment, and never hides a hole or a thread.
- From any stitches and any chalk, following hints alone finishes the puzzle.

### Undo

- Each change of chalk is one move, for Undo, Redo and saving. That goes for all the crosses of
  Chalk them, and for a cross together with the last ring that it sews.
- Start over clears both the stitches and the chalk, and Undo takes that back.
- Undo is cleared by a reload, another dragon, a new puzzle, or another tab's change to the same
  dragon.

### New puzzles

- A puzzle's number always gives the same puzzle.
- New puzzle goes to the next higher number whose thread differs from the one that's being left.
- It clears both the stitches and the chalk, and asks first if an unsolved puzzle has either.

### Saving

- Each dragon's stitches and chalk are kept in the browser, and come back as they were left.
- A move that can't be saved is still made. A red bar says so, and can't be dismissed, for as long as
  any work is unsaved. Once there's room, the next move saves it all, and keeps other tabs' work.

### Two tabs

- Play on a different dragon in another tab disturbs nothing.
- If another tab has changed a puzzle since the player saw it, a move isn't saved over that. The
  page catches up, and says that the move wasn't made.
- If another tab saves a dragon that has unsaved moves here, that tab's work stands. A red bar names
  the dragon whose moves were lost, until the next move.

### Presses

- A drag or a tap acts on the hole that's under it.
- A press on the cloth does nothing if it starts while the cloth is turning, or within half a second
  of a click or a tap that flipped it, or of closing a dialog or a notice. Keys never wait.

### The screen

- The whole hoop fits on the screen, however a phone is held.
- The toolbar, Chalk, a hint's buttons and the row of dragons stay put, so a second click or tap
  never lands on one by surprise.
- With reduced motion, the flip isn't animated.
- In a high-contrast theme, dark or light, the cloth and all that's on it keep their ordinary colors.

## Limits

### Starting over and new puzzles

- Start over doesn't ask first, so the work is gone for good once Undo has been cleared.
- New puzzle drops a solved thread without asking, and there's no way back to an earlier number.
- On a phone, Leave it can open under the finger that tapped New puzzle, and take a slow second tap.
- New puzzle can bring back an older thread, with other clues: Hatchling no. 7 has no. 5's.

### Saves

- Saves are in the browser's local storage, so one that's killed can lose its last minute of moves.
- If two tabs save within a few milliseconds, one's move can be lost, even on different dragons.
- All five dragons are saved together, so a damaged save starts all five afresh, with no message. The
  old text is put aside. The page itself never writes such a save.
- A reload opens the dragon that any tab chose last, which may not be this tab's.

### Windows and browsers

- In a narrow window, such as 683 by 650, F turns the front up and scrolls it off the screen. A
  refusal's reason can also be below the screen there, until the player scrolls.
- After a click on the title or the margin, the next flip by Enter on a button can start the
  half-second wait, as a click would.
- With the browser's font size at Small, a hint spills out of the panel and shifts buttons sideways.
- The browser's font size doesn't reach hints and refusals, though the headings and the legend grow.
- The page has been tried only in Chromium, and not on a real phone or with a screen reader.

## What's proved

`stet prove` proves these for every puzzle and every sequence of moves. They're about the functions
that hold the rules, and say nothing of a call that panics or never ends. The page around them is
only tested: what it passes to them, what it draws and says, what makes one move for Undo, and
writing to the browser's storage and reading it back.

### Sewing

- No hidden stitch exceeds the reach, no two come up at the same ring, and no loop leaves a stitch
  out. No stitch is both sewn and crossed out. All of that holds after Undo and a reload too.
- The needle refuses a stitch just when it stays in its own hole, is too long, goes to a ring that's
  taken, closes a loop early or is crossed out. It gives the first of those reasons that's true, and
  reports a loop whole and in order. A refused move changes nothing.
- The path that the replay is given alternates front and back, has every visible stitch exactly
  once, is unbroken, and ends where it began.
- A length is the steps across plus the steps up or down. A stitch crosses a square just when some
  point of it is strictly inside.
- A clue is met just when its number is right. If every stitch is right, no clue is broken.

### Chalk and the last ring

- Chalking a stitch changes its cross and no other. It's refused just when the stitch is out of reach
  or sewn, with the true reason. Sewing and unpicking change no cross.
- When a cross takes its bead from two open rings to one, that last stitch is sewn. If it would close
  a loop early, the whole loop is reported instead. Chalk sews nothing else.
- Chalk never unpicks or moves a stitch. If every stitch and cross is right, so is what it sews.

### Hints and rivals

- A hint points out a wrong stitch just when there is one. If there's none, it points out a cross on
  the answer just when there is one. Chalk has no other say in a hint.
- A stitch that a hint suggests is in the answer, and isn't crossed out. That there's always one to
  suggest is only tested.
- A hint's rivals are just those that the rules above describe. Each has the first reason that's
  true, with the right two lengths, a square that it would overfill, or its whole loop.
- No rival is in the answer. Chalk them crosses out nothing else, and sews nothing.

### Saving

- A game's saved stitches and crosses give back that whole game, if its number gives the same puzzle
  as before, which is only tested.
- Opening a save sews nothing that isn't in it, and its crosses have no say in what's sewn. A saved
  cross is kept just when its stitch is within reach and isn't sewn.
- A save replaces only the work that the player saw, and keeps every other dragon's. It's never
  refused if that work is still the newest. This doesn't cover the losses under Limits, such as two
  tabs that save at the same instant.
- When a tab catches up with storage, it keeps all the work that's new there. Its own unsaved work is
  kept too, unless that dragon's has changed in storage, and just then it's reported as lost.
- A tab counts as saved just when every dragon's work is the same as it last found in storage.

### Making puzzles

- Every puzzle has exactly one answer, and has its dragon's visible stitches and reach. Reading those
  stitches from the dragon's list of points is only tested.
- The random numbers that make a puzzle are seeded by just its number and its dragon.
- The next puzzle has a higher number and another thread, and every number that's skipped has the
  thread that was left. That there always is a next one is only tested.

## What's checked in other ways

- The weaver checks that its answer solves the puzzle, each time that it runs, and starts again if
  it doesn't.
- The compiler checks that every yes-or-no question is asked through settling.stet. That closing one
  then starts the half-second wait is only tested.

## What's only tested

- Weaving finishes, and a puzzle's number always gives the same puzzle. Every stitch, link and clue
  is pinned for each dragon's first twenty puzzles and five much later ones. A separate search also
  counts the answers of each dragon's first four.
- Tests check which hint is chosen and how it's worded. They get to the answer by hints alone, from
  random stitches and chalk, and with every stitch crossed out.
- On every dragon, tests read back the stitches, holes and clues that are drawn, long early loops
  and the replay's order. They sew by mouse and by finger, and sew a last ring on a cloth full of
  chalk.
- On one or two dragons, they try the keys, the messages, switching tools, the chalk and rivals that
  are drawn, two tabs at once, and the example above. Undo and saving are compared with plain lists.
  So are two tabs whose storage fills and empties at random, and the red bars that they show.
- A hint's circle is drawn under the holes and threads, and a rival's veil leaves it clear.
- With every stitch crossed out, no chalk mark hides another, on any dragon, or covers a number, on
  a phone's Firedrake.
- The needle holds only a stitch of this puzzle, a hint on show is still true, and the tab knows
  which work is on show. These three `tested claim`s are checked after every event of the page tests.
- The hoop fits on 176 screens, from 320 by 320 to 1280 by 1200. On eight, with a touch screen and
  without, the panel fits, its message is whole, and its toolbar and Chalk stay put, from the longest
  hint to the last dragon. On nine, a hint's buttons don't move as they're used.
- Presses on a turning cloth are checked against a model of its perspective. Page tests see it only
  at rest.
- The cloth ignores presses for half a second after each kind of click or tap that flips or uncovers
  it, and after Escape closes a dialog.
- Forced colors change no pixel of the Hatchling's cloth, in nine scenes.

No test says what a color should be, so one would see that a clue is marked as broken, but not that
it's red. How bold a hint's circle and the chalk are has only been judged from screenshots.

## The code

The program is in site/src, and starts at app.stet. A view's styles are in the .css file beside it,
and the colors that several share are in site/style.css.

| Part | Files |
|-|-|
| The rules | grid, thread, puzzle, sewing, board |
| Making and solving puzzles | dragons, weaver, deduction, hint |
| Proofs that never run | crossing, loops, soundness |
| The game in play | game, loom, needle, finale |
| Saving | progress (what's saved, and how two tabs' work is merged), saves (the browser's storage) |
| Presses and keys | pointer, keyboard, commands, settling (the half-second wait) |
| Geometry and wording | layout, aim, compass, rim, silks, words |
| Views | app, hoop, cloth, front, replay, back, marks, threads, guides, panel, status, shelf, legend, warnings |

A press or a key reaches needle.stet, which asks game.stet for a move. That has board.stet apply the
rules, and saves.stet keep the result. The views draw whatever is kept.

A saved game has only its puzzle's number. So changing a dragon, the weaver or the deductions changes
the puzzles under saved games, and pinned.tests is there to notice that.

Stet writes two folders at the top, which are committed. proofs/ has the proofs that it has found,
and saved/ has the format of a save, which `stet accept` records.

### The tests

Tests are in site/src too, and a file such as grid.tests is about the code of the same name. This is
where each group of rules is tested on the page.

| Rules | Files of tests |
|-|-|
| Sewing | needle, guides, marks, finale |
| Chalk | chalk, marks |
| The last ring | last_ring |
| Hints | hinting, guides |
| Undo | undo |
| New puzzles | new_puzzle |
| Saving | saves |
| Two tabs | two_tabs |
| Presses | pointer, keyboard, settling |
| The screen | app, panel |

whole_page.tests plays the page at random, beside a slow model of it. playing.tests has the steps
that page tests share, and samples.tests has a small puzzle for the tests of the rules.

Page tests can't force colors, so test/forced_colors.mjs does that to the built site. It drives
Chromium through test/support/chromium.mjs, and `stet test --scripts` runs it.

### Stet's parts

The page uses Stet's look, icons, dialogs, shortcuts and undo. It leaves out three parts that might
have fitted:

- extra/zoomable pans by dragging, and here a drag sews. The browser's own pinch zoom is allowed.
- widgets/toasts go away by themselves, and a refusal or a hint has to stay while it's thought about.
  So does the warning of unsaved work.
- widgets/list_keys moves along a row or a column, and the holes are scattered.
