# The Back of the Dragon

A puzzle for the browser. A dragon is embroidered with one gold thread, which goes front, back,
front, back. You can see the front. Flip the cloth and work out the back, and the finished thread
sews the dragon again in its true order, and wakes it.

    stet run --watch    # serves it at http://127.0.0.1:8080, and needs Node 22.15 or later
    stet release        # writes the site to site/dist

It's written in Stet, whose pages are experimental. It has been tried only in Chromium.

## How to play

On the back, a gold **bead** is where a visible stitch ends, and a **ring** is where one starts.
Most holes have both. Drag from a bead to a ring, or tap one and then the other. Tap a hidden stitch
to unpick it. **Hint** says where to look and why, or points out a wrong stitch. The page lists its
keys.

There are five dragons, of 17 to 44 stitches, and **New puzzle** hides another thread behind the same
one. Each dragon's work is kept in the browser. The Undo history isn't.

## The rules

- The thread strictly alternates front and back, and uses every visible stitch exactly once. Each
  has a direction. The last hidden stitch returns to the first visible one, to make a single loop.
- A hidden stitch never exceeds the reach. Its length is counted as embroiderers count holes: the
  steps across plus the steps up or down. It can't come up through the hole that it went down.
- A stitch that would close a loop too early is refused, and the whole loop is drawn in red.
- A number on a bead is the exact length of the hidden stitch that leaves it.
- A number in a square is how many hidden stitches pass through its inside. Running along an edge or
  touching a corner doesn't count.

A stitch that breaks a clue is allowed, and the clue turns red.

## What's proved

`stet prove` proves these for every puzzle and every sequence of moves.

- No hidden stitch exceeds the reach, no two come up at the same start, and there's never a loop
  that leaves a stitch out. These are claims on the types `Sewing` and `Thread`, so they hold for
  restored games too.
- A move is refused only if it would break one of those rules or stay in its own hole, and a refused
  move changes nothing. The loop that's reported for one is the whole loop, in order.
- The path that's worked out for a finished thread alternates front and back, has every visible
  stitch exactly once, is unbroken, and ends where it began.
- Every stitch that's deduced is in every answer that the sewing could still become.
- A puzzle has no answer but the one that it was woven with. That this one solves it is checked each
  time that a puzzle is woven.

The last two take "crosses a square" and "meets a clue" as the code defines them.

## What's only tested

- Which squares a stitch crosses, against a slow model, and whether a clue is met.
- That weaving finishes, and that a puzzle's number always gives the same puzzle. A separate search
  also counts the answers of each dragon's first puzzles.
- Choosing and wording a hint, and that hints alone always get to the answer.
- All that the page draws and does: the clues, the red loop, the replay, mouse, touch and keys, Undo,
  saving, two tabs at once, and fitting small screens. It hasn't been tried with a screen reader.

## The code

It's all in site/src.

| Part | Files |
|-|-|
| The rules | grid, thread, puzzle, sewing |
| Making and solving puzzles | dragons, weaver, deduction, hint |
| Proofs that never run | loops, soundness |
| State | game, progress, needle, pointer, keyboard, commands, finale |
| Geometry and wording | layout, aim, compass, silks, words |
| Views | app, hoop, cloth, front, replay, back, marks, threads, chalk, panel, status, shelf, legend |

A saved game has only its puzzle's number. So changing a dragon, the weaver or the deductions changes
the puzzles under saved games, and a test in weaver.tests is there to notice that.

The page uses Stet's look, icons, dialogs, shortcuts and undo. It leaves out three parts that might
have fitted:

- extra/zoomable pans by dragging, and here a drag sews. The browser's own pinch zoom is allowed.
- widgets/toasts go away by themselves, and a refusal or a hint has to stay while it's thought about.
- widgets/list_keys moves along a row or a column, and the holes are scattered.
