import random
import ./dragons { Dragon }
import ./grid { Square }
import ./samples { box, sewn }

const left_square = Square { corner: Hole { column: 0, row: 0 } }
const backward = [(0, 3), (3, 2), (2, 1), (1, 0)]

test "a hidden stitch may be as long as the reach, and no longer" {
  var sewing = Sewing(box(2))
  expect sewing.sew(Link { from: 0, to: 3 }) fails Refusal.too_far(3)
  expect sewn(box(3), [(0, 3)]).thread.next[0] == 3
}

test "the needle can't come up where it went down" {
  var sewing = Sewing(box(3))
  expect sewing.sew(Link { from: 0, to: 1 }) fails Refusal.same_hole
}

test "a start takes only one thread" {
  var sewing = sewn(box(3), [(0, 3)])
  expect sewing.sew(Link { from: 1, to: 3 }) fails Refusal.taken
}

test "sewing again from a hole replaces its stitch, unless the new one is refused" {
  var sewing = sewn(box(3), [(0, 3), (2, 0)])
  expect sewing.sew(Link { from: 0, to: 2 }) fails Refusal.early_loop([2, 0])
  expect sewing.thread.next[0] == 3
  sewing.unpick(2)
  sewing.sew(Link { from: 0, to: 2 })
  expect sewing.thread.links() == [Link { from: 0, to: 2 }]
}

test "a length clue is judged once its stitch is sewn" {
  clue = Clue.length(0, 3)
  puzzle = box(3, clues: [clue])
  expect puzzle.verdict(sewn(puzzle, [(1, 3)]).thread, clue) == :open
  expect puzzle.verdict(sewn(puzzle, [(0, 3)]).thread, clue) == :met
  expect puzzle.verdict(sewn(puzzle, [(0, 2)]).thread, clue) == :broken
}

test "a square is broken by too many threads, or by too few once all are sewn" {
  one = Clue.crossings(left_square, 1)
  puzzle = box(3)
  expect puzzle.verdict(sewn(puzzle, [(0, 2)]).thread, one) == :open
  expect puzzle.verdict(sewn(puzzle, [(0, 3)]).thread, one) == :met
  expect puzzle.verdict(sewn(puzzle, [(0, 3), (3, 2)]).thread, one) == :broken
  expect puzzle.verdict(sewn(puzzle, backward).thread, :crossings(left_square, 5)) == :broken
}

test "a puzzle is solved by a complete thread that meets every clue" {
  expect sewn(box(3, clues: [:crossings(left_square, 4)]), backward).is_solved()
  expect not sewn(box(3, clues: [:length(2, 1)]), backward).is_solved()
  expect not sewn(box(3), backward[..3]).is_solved()
}

test "the finished thread goes front, back, front, back" {
  names = sewn(box(3), backward).passes().map(pass => pass.stitch.end.name())
  expect names == ["C1", "A2", "A1", "C2", "A2", "C1", "C2", "A1"]
}

test "restoring a sewing's links gives the same sewing" {
  sewing = sewn(box(3), backward)
  expect Sewing.restored(box(3), sewing.thread.links()) == sewing
}

test "any links at all can be restored, and only they are sewn" (links: List<Link>) {
  expect Sewing.restored(box(3), links).thread.links().all(link => links.has(link))
}

// What the rules say of a move, worked out from a plain list with nothing from Thread or Puzzle.
fn refusal_by_the_rules(puzzle: Puzzle, sewn_links: [Link], link: Link) -> Refusal? {
  (down, up) = (puzzle.stitches[link.from].end, puzzle.stitches[link.to].start)
  steps = (up.column - down.column).abs() + (up.row - down.row).abs()
  others = sewn_links.filter(other => other.from != link.from)
  if steps == 0 { return Refusal.same_hole }
  if steps > puzzle.reach { return Refusal.too_far(steps) }
  if others.any(other => other.to == link.to) { return Refusal.taken }

  var walked: List<Int> = [link.to]
  while walked.last() != link.from {
    onward = try others.first_where(other => walked.last() == other.from)
    walked.push(onward.to)
  }

  if walked.size < puzzle.stitches.size { Refusal.early_loop(walked) } else { none }
}

fn refusal_of(edit sewing: Sewing, link: Link) -> Refusal? {
  sewing.sew(link) catch refusal { return refusal }
  none
}

test "a long game on any dragon agrees with a plain list of links" (seed: u32, dragon: Dragon) {
  puzzle = dragon.bare_puzzle()
  count = puzzle.stitches.size
  every_link = List.filled_by(count * count, at => Link { from: at / count, to: at % count })

  // Most links are far too long, and wouldn't get a game anywhere.
  nearby = every_link.filter(link => puzzle.hidden(link).length() <= puzzle.reach + 1)
  var rng = random.new(seed), sewing = Sewing(puzzle), model = List<Link>()
  for move in 0..500 {
    link = nearby[rng.below(nearby.size)]
    if move % 20 == 19 {
      sewing.unpick(link.from)
      model.retain(other => other.from != link.from)
    } else {
      expected = refusal_by_the_rules(puzzle, model, link)
      expect refusal_of(edit sewing, link) == expected
      if expected is none {
        model = model.filter(other => other.from != link.from) + [link]
      }
    }

    expect sewing.thread.links() == model.sorted_by(other => other.from)
  }

  expect Sewing.restored(puzzle, model) == sewing
}
