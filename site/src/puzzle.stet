// What a player is given: the visible stitches, the reach and the clues.
import ./grid { Hole, Square, Stitch }
import ./thread { Link, Thread }

pub type Clue =
  // The hidden stitch that follows the visible stitch `from` is this long.
  | length(from: Int, steps: Int)
  // This many hidden stitches cross the square.
  | crossings(square: Square, count: Int)

// A clue is open while more sewing could still meet it.
pub type Verdict = open | met | broken

pub data Puzzle { stitches: List<Stitch>, reach: Int, clues: List<Clue> = [] }
  where stitches.size >= 2

// A link's stitch on the back runs from the end of one visible stitch to the start of the other.
pub fn Puzzle.hidden(self, link: Link) -> Stitch {
  Stitch { start: @stitches[link.from].end, end: @stitches[link.to].start }
}

// A thread that came up through the hole that it went down would pull out, so 0 is too short.
pub fn Puzzle.can_reach(self, link: Link) -> Bool { 1 <= @hidden(link).length() <= @reach }

pub fn Puzzle.stitch_ending_at(self, hole: Hole) -> Int? {
  @stitches.find_where(stitch => stitch.end == hole)
}

pub fn Puzzle.stitch_starting_at(self, hole: Hole) -> Int? {
  @stitches.find_where(stitch => stitch.start == hole)
}

// The length that a clue gives for the hidden stitch after this visible one.
pub fn Puzzle.given_length(self, stitch: Int) -> Int? {
  claim if result is some(steps) { @clues.has(:length(stitch, steps)) }

  for clue in @clues {
    if clue is :length(from, steps) and from == stitch { return steps }
  }

  none
}

pub fn Puzzle.crossings(self, thread: Thread, square: Square) -> Int {
  claim result == @crossings_from_first(thread, square, thread.next.size)

  var count = 0
  for from in 0..thread.next.size {
    if @leaves_across(thread, from, square) { count += 1 }
  }

  count
}

pub spec fn Puzzle.crossings_from_first(self, thread: Thread, square: Square, ends: Int) -> Int {
  range_list(0, ends).count(from => @leaves_across(thread, from, square))
}

// Whether a hidden stitch follows this visible one, and crosses the square.
pub fn Puzzle.leaves_across(self, thread: Thread, from: Int, square: Square) -> Bool {
  thread.next[from] is some(to) and @hidden(Link { from, to }).crosses(square)
}

pub fn Puzzle.verdict(self, thread: Thread, clue: Clue) -> Verdict {
  claim if thread.is_complete() { result != :open }

  match clue {
    :length(from, steps) => {
      to = thread.next[from] else return :open
      if @hidden(Link { from, to }).length() == steps { :met } else { :broken }
    }
    :crossings(square, count) => {
      found = @crossings(thread, square)
      if found == count { return :met }
      if found > count or thread.is_complete() { :broken } else { :open }
    }
  }
}

// The holes that the thread goes through.
pub fn Puzzle.holes(self) -> List<Hole> {
  var holes = List<Hole>()
  for stitch in @stitches {
    for hole in [stitch.start, stitch.end] {
      if not holes.has(hole) { holes.push(hole) }
    }
  }

  holes
}
