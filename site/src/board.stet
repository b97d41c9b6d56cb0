// All that a player has put on the back: the stitches that are sewn, and those that are crossed out
// in chalk. Every move goes through here.
import ./deduction { has_wrong_length, is_in_reach }
import ./grid { Hole }
import ./puzzle { Puzzle }
import ./sewing { Refusal, Sewing }
import ./soundness { finishes }
import ./thread { Link }

pub type Board { pub readonly sewing: Sewing, pub readonly crosses: List<Link> }
  // No stitch is ever both sewn and crossed out.
  claim every link in @crosses { @sewing.thread.next.get(link.from) != some(some(link.to)) }
  claim every link in @crosses { can_cross_out(@sewing, link) }
  claim @crosses.all_distinct(link => link)

// What became of the one stitch that a cross left open to its bead.
pub type LastRing = sewn(Link) | early_loop(link: Link, stitches: List<Int>)

// Any stitch within reach can be crossed out, right or wrong, except one that's sewn.
pub fn can_cross_out(sewing: Sewing, link: Link) -> Bool {
  0 <= link.from < sewing.thread.next.size
    and 0 <= link.to < sewing.thread.next.size
    and sewing.puzzle.can_reach(link)
    and not sewing.thread.has(link)
}

pub fn Board.new(take sewing: Sewing) -> Board { Board { sewing, crosses: [] } }

// Both lists may have come from storage. A stitch that's in both stays sewn.
pub fn Board.restored(take puzzle: Puzzle, links: [Link], crosses: [Link]) -> Board {
  claim result.sewing == Sewing.restored(old puzzle, links)
  claim every link: Link {
    result.crosses.has(link) == (crosses.has(link) and can_cross_out(result.sewing, link))
  }

  var board = Board(Sewing.restored(puzzle, links))
  board.cross_out_all(crosses)
  board
}

// The page saves a board as its links and its crosses.
pub proof fn saved_board_comes_back(board: Board) {
  spec again = Board.restored(board.sewing.puzzle, board.sewing.thread.links(), board.crosses)
  claim again.sewing == board.sewing
  claim every link: Link { again.crosses.has(link) == board.crosses.has(link) }
}

pub fn Board.is_empty(self) -> Bool { @sewing.thread.links().is_empty() and @crosses.is_empty() }

// The rings that are crossed out for a bead, in the order of their columns and then their rows.
pub fn Board.crossed_rings(self, from: Int) -> List<Hole> {
  links = @crosses.filter(link => link.from == from)
  links.map(link => @sewing.puzzle.hidden(link).end).sorted_by(hole => (hole.column, hole.row))
}

// A cross is the last reason to refuse a stitch.
pub fn Board.sew(edit self, link: Link) {
  require 0 <= link.from < @sewing.thread.next.size and 0 <= link.to < @sewing.thread.next.size
  claim @crosses == old @crosses and @sewing.puzzle == old @sewing.puzzle
  claim if fails { identical(self, old self) }
  claim if succeeds {
    @sewing.thread.next == (old @sewing.thread.next).with_item_at(link.from, some(link.to))
  }

  spec earlier = refusal_without_chalk((old self).sewing, link)
  claim succeeds == (earlier is none and not @crosses.has(link))
  claim if fails refusal { refusal == (earlier else Refusal.crossed_out) }

  var sewing = copy @sewing
  sewing.sew(link)
  if @crosses.has(link) { fail Refusal.crossed_out }
  @sewing = sewing
}

spec fn refusal_without_chalk(sewing: Sewing, link: Link) -> Refusal? {
  var tried = copy sewing
  tried.sew(link) catch refusal { return refusal }
  none
}

pub fn Board.unpick(edit self, from: Int) {
  require 0 <= from < @sewing.thread.next.size
  claim @crosses == old @crosses and @sewing.puzzle == old @sewing.puzzle
  claim @sewing.thread.next == (old @sewing.thread.next).with_item_at(from, none)

  @sewing.unpick(from)
}

// Crosses a stitch out, or rubs out the cross that it has. A cross that takes its bead from two
// open rings to one sews the stitch that's left, unless that would close a loop early.
pub fn Board.chalk(edit self, link: Link) -> LastRing? {
  require 0 <= link.from < @sewing.thread.next.size and 0 <= link.to < @sewing.thread.next.size

  // Chalk sews no stitch but the one that it reports, and changes no cross but this one.
  claim @sewing.puzzle == old @sewing.puzzle
  claim if succeeds {
    @sewing.thread.next == match result {
      some(:sewn(last)) => (old @sewing.thread.next).with_item_at(link.from, some(last.to))
      else => old @sewing.thread.next
    }
  }

  claim if fails { identical(self, old self) }
  claim if succeeds {
    every other: Link {
      (@crosses.has(other) != (old @crosses).has(other)) == (other == link)
    }
  }

  // It reports a stitch just when its bead had two open rings, and this cross took the other.
  claim if succeeds {
    every last: Link {
      leaves_only(old self, link, last)
        == (result is some(:sewn(reported) | :early_loop(reported, _)) and reported == last)
    }
  }

  // That stitch is only left unsewn for a real loop, which is given whole.
  claim if succeeds and result is some(:early_loop(last, stitches)) {
    @sewing.thread.is_early_loop(stitches, last)
  }

  // Chalk never unpicks or moves a stitch, and a player who has made no mistake isn't given one.
  claim (old @sewing.thread).is_part_of(@sewing.thread)
  claim every answer: Sewing {
    if finishes(answer, old @sewing) and not @crosses.any(cross => answer.thread.has(cross)) {
      finishes(answer, @sewing)
    }
  }

  spec hidden = (old @sewing).puzzle.hidden(link)
  claim succeeds == (@sewing.puzzle.can_reach(link) and not @sewing.thread.has(link))
  claim (fails Refusal.same_hole) == (hidden.start == hidden.end)
  claim (fails Refusal.too_far(_))
    == (hidden.start != hidden.end and hidden.length() > @sewing.puzzle.reach)
  claim if fails Refusal.too_far(length) { length == hidden.length() }
  claim (fails Refusal.sewn) == @sewing.thread.has(link)

  @sewing.check_reach(link)
  if @sewing.thread.has(link) { fail Refusal.sewn }
  if @crosses.has(link) {
    @crosses.retain(other => other != link)
    return none
  }

  was_open = @open_rings(link.from).has(link.to)
  @crosses.push(link)
  if not was_open { return none }
  open = @open_rings(link.from)
  prove every ring: Int {
    open.has(ring) == (ring != link.to and is_open(old self, Link { from: link.from, to: ring }))
  }

  prove if open.size >= 2 {
    open[0] != open[1] and open.has(open[0]) and open.has(open[1])
  }

  [to] = open else return none
  last = Link { from: link.from, to }
  prove leaves_only(old self, link, last)
  prove every answer: Sewing {
    if finishes(answer, old @sewing) and not @crosses.any(cross => answer.thread.has(cross)) {
      answer.thread.has(last)
    }
  } by {
    if finishes(answer, old @sewing) {
      soundness.answer_stays_possible(old @sewing, answer, link.from)
    }
  }

  if @sewing.thread.early_loop(last) is some(stitches) { return :early_loop(last, stitches) }
  @sew(last)
  :sewn(last)
}

// Whether these are two stitches of one bead, and go to the only rings that are open to it.
spec fn leaves_only(board: Board, crossed: Link, last: Link) -> Bool {
  last.from == crossed.from and last.to != crossed.to and every to: Int {
    is_open(board, Link { from: crossed.from, to }) == (to == crossed.to or to == last.to)
  }
}

spec fn is_open(board: Board, link: Link) -> Bool {
  is_in_reach(board.sewing, link)
    and not has_wrong_length(board.sewing, link)
    and not board.crosses.has(link)
}

// The visible stitches whose rings are open to a bead. Squares and loops have no say.
fn Board.open_rings(self, from: Int) -> List<Int> {
  require 0 <= from < @sewing.thread.next.size
  claim every to: Int { result.has(to) == is_open(self, Link { from, to }) }
  claim result.all_distinct(to => to)

  if @sewing.thread.next[from] is not none { return [] }
  puzzle = @sewing.puzzle
  given = puzzle.given_length(from)
  List.filled_by(puzzle.stitches.size, to => to).filter(to => {
    link = Link { from, to }
    puzzle.can_reach(link)
      and not @sewing.thread.is_reached(to)
      and (given is none or given == puzzle.hidden(link).length())
      and not @crosses.has(link)
  })
}

// Crosses out each of these that can be, and rubs nothing out.
pub fn Board.cross_out_all(edit self, links: [Link]) {
  claim @sewing == old @sewing
  claim every link: Link {
    @crosses.has(link)
      == ((old @crosses).has(link) or (links.has(link) and can_cross_out(@sewing, link)))
  }

  for link in links {
    if can_cross_out(@sewing, link) and not @crosses.has(link) { @crosses.push(link) }
  }
}
