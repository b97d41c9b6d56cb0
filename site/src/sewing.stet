// A puzzle and the hidden stitches that a player has put in it.
import ./grid { Hole, Stitch }
import ./loops { follow }
import ./puzzle { Clue, Puzzle }
import ./thread { EarlyLoop, Link, Thread }

pub type Refusal =
  | same_hole
  | too_far(steps: Int)
  | taken
  | early_loop(stitches: List<Int>)
  // These two come from a Board, which keeps the needle and the chalk off each other's stitches.
  | crossed_out
  | sewn

pub type Sewing { pub readonly puzzle: Puzzle, pub readonly thread: Thread }
  claim @thread.next.size == @puzzle.stitches.size
  // Hidden stitches never exceed the reach.
  claim every from in 0..@thread.next.size {
    if @thread.next[from] is some(to) { @puzzle.can_reach(Link { from, to }) }
  }

// A piece of the finished thread, on one side of the cloth or the other.
pub data Pass { stitch: Stitch, is_visible: Bool }

pub fn Sewing.new(take puzzle: Puzzle) -> Sewing {
  thread = Thread(puzzle.stitches.size)
  Sewing { puzzle, thread }
}

// The links may have come from storage, so any that break a rule are left out.
pub fn Sewing.restored(take puzzle: Puzzle, links: [Link]) -> Sewing {
  claim result.puzzle == old puzzle

  // Nothing is sewn that wasn't saved.
  claim every from, following in result.thread.next {
    if following is some(to) { links.has(Link { from, to }) }
  }

  // If they're the links of a legal game, in any order, that game comes back whole.
  claim every game: Sewing {
    if game.puzzle == old puzzle and are_links_of(links, game.thread) {
      result.thread.next == game.thread.next
    }
  }

  count = puzzle.stitches.size
  var sewing = Sewing(puzzle)
  for at, link in links {
    invariant every game: Sewing {
      if game.puzzle == old puzzle and are_links_of(links, game.thread) {
        sewing.thread.is_part_of(game.thread)
          and every done in links[..at] { sewing.thread.next[done.from] == some(done.to) }
      }
    }

    if 0 <= link.from < count and 0 <= link.to < count {
      sewing.sew(link) catch _ { continue }
    }
  }

  sewing
}

// Whether these are all of the thread's links, and no others.
pub spec fn are_links_of(links: [Link], thread: Thread) -> Bool {
  (every link in links { thread.next.get(link.from) == some(some(link.to)) })
    and every from, following in thread.next {
      if following is some(to) { links.has(Link { from, to }) }
    }
}

// Sews a hidden stitch, in place of any that left the same hole.
pub fn Sewing.sew(edit self, link: Link) {
  require 0 <= link.from < @thread.next.size and 0 <= link.to < @thread.next.size
  claim @puzzle == old @puzzle
  claim if fails { identical(self, old self) }
  claim if succeeds {
    @thread.next == (old @thread.next).with_item_at(link.from, some(link.to))
  }

  // A stitch is refused only for breaking one of the three rules.
  spec others = without_link((old self).thread, link.from)
  claim succeeds
    == (@puzzle.can_reach(link)
      and not others.is_reached(link.to)
      and others.early_loop(link) is none)

  // The reason that's given is the first of these that's true.
  spec hidden = (old @puzzle).hidden(link)
  spec is_taken = any other in 0..others.next.size {
    other != link.from and (old @thread.next)[other] == some(link.to)
  }

  spec closes_early = any links in 0..others.next.size - 1 {
    follow(others.next, link.to, links) == some(link.from)
  }

  claim (fails Refusal.same_hole) == (hidden.start == hidden.end)
  claim (fails Refusal.too_far(_))
    == (hidden.start != hidden.end and hidden.length() > @puzzle.reach)
  claim (fails Refusal.taken) == (@puzzle.can_reach(link) and is_taken)
  claim (fails Refusal.early_loop(_)) == (@puzzle.can_reach(link) and not is_taken and closes_early)

  // It comes with the stitch's true length, or the whole loop.
  claim if fails Refusal.too_far(length) { length == hidden.length() }
  claim if fails Refusal.early_loop(stitches) { others.is_early_loop(stitches, link) }

  // Nobody is stopped on the way to a legal game, whatever order they sew it in.
  claim every goal: Sewing {
    if goal.puzzle == @puzzle
        and (old @thread).is_part_of(goal.thread)
        and goal.thread.next[link.from] == some(link.to) {
      succeeds
    }
  }

  prove every goal: Sewing {
    if others.is_part_of(goal.thread) and goal.thread.next[link.from] == some(link.to) {
      not closes_early
    }
  } by {
    loops.part_closes_no_loop(others.next, goal.thread.next, link.from, link.to)
  }

  @check_reach(link)
  var thread = without_link(@thread, link.from)
  if thread.is_reached(link.to) { fail Refusal.taken }
  thread.join(link) catch loop_found { fail Refusal.early_loop(loop_found.stitches) }
  @thread = thread
}

// Fails with a Refusal if the stitch is too short or too long.
pub fn Sewing.check_reach(self, link: Link) {
  steps = @puzzle.hidden(link).length()
  if steps == 0 { fail Refusal.same_hole }
  if steps > @puzzle.reach { fail Refusal.too_far(steps) }
}

fn without_link(take thread: Thread, from: Int) -> Thread {
  require 0 <= from < thread.next.size
  claim result.next == (old thread).next.with_item_at(from, none)

  thread.cut(from)
  thread
}

pub fn Sewing.unpick(edit self, from: Int) {
  require 0 <= from < @thread.next.size
  claim @puzzle == old @puzzle and @thread.next == (old @thread.next).with_item_at(from, none)

  @thread.cut(from)
}

// Whether a visible stitch starts at this hole, and no hidden one has reached it yet.
pub fn Sewing.has_free_start(self, hole: Hole) -> Bool {
  @puzzle.stitch_starting_at(hole) is some(stitch) and not @thread.is_reached(stitch)
}

pub fn Sewing.broken_clues(self) -> List<Clue> {
  claim every clue in result { @puzzle.clues.has(clue) }
  claim every clue in @puzzle.clues {
    result.has(clue) == (@puzzle.verdict(@thread, clue) == :broken)
  }

  @puzzle.clues.filter(clue => @puzzle.verdict(@thread, clue) == :broken)
}

pub fn Sewing.is_solved(self) -> Bool {
  claim result
    == (@thread.is_complete()
      and every clue in @puzzle.clues { @puzzle.verdict(@thread, clue) == :met })

  @thread.is_complete() and @broken_clues().is_empty()
}

// The whole path of a complete thread, in the order that a needle would sew it.
pub fn Sewing.passes(self) -> List<Pass> {
  require @thread.is_complete()
  spec order = @thread.order()

  // It alternates strictly between front and back, and has the visible stitches in their order.
  claim result.size == 2 * @puzzle.stitches.size
  claim every at, pass in result { pass.is_visible == (at % 2 == 0) }
  claim every at, stitch in order { result[2 * at].stitch == @puzzle.stitches[stitch] }

  // It's unbroken, and ends where it began.
  claim every at in 1..result.size { result[at - 1].stitch.end == result[at].stitch.start }
  claim result[result.size - 1].stitch.end == result[0].stitch.start
  claim every pass in result { pass.is_visible or pass.stitch.length() <= @puzzle.reach }

  stitches = @thread.order()
  var passes = List<Pass>()
  for at, from in stitches {
    invariant if at > 0 {
      passes[2 * at - 1].stitch.end
        == @puzzle.stitches[stitches[if at < stitches.size { at } else { 0 }]].start
    }

    invariant every later in 1..passes.size {
      passes[later - 1].stitch.end == passes[later].stitch.start
    }

    to = if at + 1 < stitches.size { stitches[at + 1] } else { stitches[0] }
    passes.push(Pass { stitch: @puzzle.stitches[from], is_visible: true })
    passes.push(Pass { stitch: @puzzle.hidden(Link { from, to }), is_visible: false })
  }

  passes
}
