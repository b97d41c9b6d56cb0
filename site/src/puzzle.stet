// What a player is given: the visible stitches, the reach and the clues.
import ./grid { Hole, Square, Stitch }
import ./thread { Link, Thread }

pub type Clue =
  // The hidden stitch that follows the visible stitch `from` is this long.
  | length(from: Int, steps: Int)
  // This many hidden stitches cross the square.
  | crossings(square: Square, count: Int)

// A clue is open while more sewing could still meet it.
pub type Verdict = open | met | broken

pub data Puzzle { stitches: List<Stitch>, reach: Int, clues: List<Clue> = [] }
  where stitches.size >= 2

// A link's stitch on the back runs from the end of one visible stitch to the start of the other.
pub fn Puzzle.hidden(self, link: Link) -> Stitch {
  claim result.start == @stitches[link.from].end and result.end == @stitches[link.to].start

  Stitch { start: @stitches[link.from].end, end: @stitches[link.to].start }
}

// A thread that came up through the hole that it went down would pull out, so 0 is too short.
pub fn Puzzle.can_reach(self, link: Link) -> Bool {
  claim result == (@hidden(link).start != @hidden(link).end and @hidden(link).length() <= @reach)

  1 <= @hidden(link).length() <= @reach
}

pub fn Puzzle.stitch_ending_at(self, hole: Hole) -> Int? {
  claim if result is some(found) { @stitches[found].end == hole }
  claim (result is none) == every stitch in @stitches { stitch.end != hole }

  @stitches.find_where(stitch => stitch.end == hole)
}

pub fn Puzzle.stitch_starting_at(self, hole: Hole) -> Int? {
  claim if result is some(found) { @stitches[found].start == hole }
  claim (result is none) == every stitch in @stitches { stitch.start != hole }

  @stitches.find_where(stitch => stitch.start == hole)
}

// The length that a clue gives for the hidden stitch after this visible one.
pub fn Puzzle.given_length(self, stitch: Int) -> Int? {
  claim if result is some(steps) { @clues.has(:length(stitch, steps)) }
  claim if result is none {
    every clue in @clues { not (clue is :length(from, _) and from == stitch) }
  }

  for clue in @clues {
    if clue is :length(from, steps) and from == stitch { return steps }
  }

  none
}

pub fn Puzzle.crossings(self, thread: Thread, square: Square) -> Int {
  claim result == @crossings_from_first(thread, square, thread.next.size)

  var count = 0
  for from in 0..thread.next.size {
    if @leaves_across(thread, from, square) { count += 1 }
  }

  count
}

pub spec fn Puzzle.crossings_from_first(self, thread: Thread, square: Square, ends: Int) -> Int {
  range_list(0, ends).count(from => @leaves_across(thread, from, square))
}

// Whether a hidden stitch follows this visible one, and crosses the square.
pub fn Puzzle.leaves_across(self, thread: Thread, from: Int, square: Square) -> Bool {
  claim result
    == (thread.next[from] is some(to)
      and Stitch { start: @stitches[from].end, end: @stitches[to].start }.crosses(square))

  thread.next[from] is some(to) and @hidden(Link { from, to }).crosses(square)
}

pub fn Puzzle.verdict(self, thread: Thread, clue: Clue) -> Verdict {
  claim if thread.is_complete() { result != :open }

  // A length is judged as soon as its stitch is sewn.
  claim if clue is :length(from, steps) {
    (result == :open) == (thread.next[from] is none)
      and (result == :met)
        == (thread.next[from] is some(to) and @hidden(Link { from, to }).length() == steps)
  }

  // A square with too few threads is open for as long as there's more to sew.
  claim if clue is :crossings(square, count) {
    (result == :met) == (@crossings(thread, square) == count)
      and (result == :open) == (@crossings(thread, square) < count and not thread.is_complete())
  }

  match clue {
    :length(from, steps) => {
      to = thread.next[from] else return :open
      if @hidden(Link { from, to }).length() == steps { :met } else { :broken }
    }
    :crossings(square, count) => {
      found = @crossings(thread, square)
      if found == count { return :met }
      if found > count or thread.is_complete() { :broken } else { :open }
    }
  }
}

// The holes that the thread goes through.
pub fn Puzzle.holes(self) -> List<Hole> {
  var holes = List<Hole>()
  for stitch in @stitches {
    for hole in [stitch.start, stitch.end] {
      if not holes.has(hole) { holes.push(hole) }
    }
  }

  holes
}
