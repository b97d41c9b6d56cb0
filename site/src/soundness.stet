// A proof that deduction never guesses. Nothing here runs.
import ./deduction { Deduction, deductions, is_forbidden, is_forced, is_in_reach, possible_links }
import ./grid { Square }
import ./loops { follow }
import ./sewing { Sewing }
import ./thread { Link }

// Whether `answer` solves the same puzzle, and keeps every stitch that's been sewn.
pub spec fn finishes(answer: Sewing, sewing: Sewing) -> Bool {
  answer.puzzle == sewing.puzzle
    and answer.thread.is_complete()
    and (every clue in answer.puzzle.clues { answer.puzzle.verdict(answer.thread, clue) == :met })
    and every from in 0..sewing.thread.next.size {
      sewing.thread.next[from] is none or sewing.thread.next[from] == answer.thread.next[from]
    }
}

// Whatever is deduced is in every answer that the sewing could still become.
pub proof fn deductions_are_right(sewing: Sewing, answer: Sewing) {
  require finishes(answer, sewing)
  claim every it in deductions(sewing) { answer.thread.has(it.link) }

  prove every it in deductions(sewing) { answer.thread.has(it.link) } by {
    match it.reason {
      :only_way_out => answer_stays_possible(sewing, answer, it.link.from)
      :only_way_in => only_way_in_is_right(sewing, answer, it.link)
      :square_needs_it(square) => square_is_right(sewing, answer, square, it.link)
    }
  }
}

// No clue or loop ever forbids a stitch of such an answer.
pub proof fn answer_is_not_forbidden(sewing: Sewing, answer: Sewing, link: Link) {
  require finishes(answer, sewing) and is_in_reach(sewing, link)
  require answer.thread.next[link.from] == some(link.to)
  claim not is_forbidden(sewing, link)

  spec size = sewing.thread.next.size
  loops.part_closes_no_loop(sewing.thread.next, answer.thread.next, link.from, link.to)
  prove every clue in sewing.puzzle.clues {
    if clue is :crossings(square, count) and sewing.puzzle.hidden(link).crosses(square) {
      sewing.puzzle.crossings(sewing.thread, square) < count
    }
  } by {
    if clue is :crossings(square, _) {
      crossings_add_up(sewing, answer, square, size)
      prove yet_to_cross(sewing, answer, square, size).has(link.from)
    }
  }
}

spec fn true_link(answer: Sewing, from: Int) -> Link {
  Link { from, to: answer.thread.next[from] else 0 }
}

// The loose ends whose stitches in the answer cross a square.
spec fn yet_to_cross(sewing: Sewing, answer: Sewing, square: Square, count: Int) -> [Int] {
  require finishes(answer, sewing) and count <= sewing.thread.next.size
  claim every from in result {
    0 <= from < count and is_yet_to_cross(sewing, answer, square, from)
  }

  claim every from in 0..count {
    if is_yet_to_cross(sewing, answer, square, from) { result.has(from) }
  }

  claim result.all_distinct(from => from)

  if count <= 0 { return [] }
  earlier = yet_to_cross(sewing, answer, square, count - 1)
  if is_yet_to_cross(sewing, answer, square, count - 1) { earlier + [count - 1] } else { earlier }
}

spec fn is_yet_to_cross(sewing: Sewing, answer: Sewing, square: Square, from: Int) -> Bool {
  sewing.thread.next[from] is none and answer.puzzle.leaves_across(answer.thread, from, square)
}

proof fn crossings_add_up(sewing: Sewing, answer: Sewing, square: Square, count: Int) {
  require finishes(answer, sewing) and 0 <= count <= sewing.thread.next.size
  claim answer.puzzle.crossings_from_first(answer.thread, square, count)
    == sewing.puzzle.crossings_from_first(sewing.thread, square, count)
      + yet_to_cross(sewing, answer, square, count).size

  if count > 0 { crossings_add_up(sewing, answer, square, count - 1) }
}

// Nothing rules out the answer's link from a loose end.
pub proof fn answer_stays_possible(sewing: Sewing, answer: Sewing, from: Int) {
  spec size = sewing.thread.next.size

  require finishes(answer, sewing) and 0 <= from < size and sewing.thread.next[from] is none

  spec link = true_link(answer, from)
  claim possible_links(sewing).has(link)

  answer_is_not_forbidden(sewing, answer, link)
}

// The answer gets to every start somehow.
proof fn only_way_in_is_right(sewing: Sewing, answer: Sewing, link: Link) {
  require finishes(answer, sewing)
  require is_forced(sewing, possible_links(sewing), Deduction { link, reason: :only_way_in })
  claim answer.thread.has(link)

  spec size = sewing.thread.next.size
  pigeonhole_in_range(range_list(0, size), from => true_link(answer, from).to, 0, size)
  prove every from in range_list(0, size) {
    if true_link(answer, from).to == link.to { answer.thread.has(link) }
  } by {
    answer_stays_possible(sewing, answer, from)
  }
}

// The answer has as many crossings left as there are possible ones, so it has them all.
proof fn square_is_right(sewing: Sewing, answer: Sewing, square: Square, link: Link) {
  require finishes(answer, sewing)
  require is_forced(sewing, possible_links(sewing), Deduction {
    link,
    reason: :square_needs_it(square),
  })

  claim answer.thread.has(link)

  spec size = sewing.thread.next.size
  spec crossing = possible_links(sewing).filter(it => sewing.puzzle.hidden(it).crosses(square))
  spec ends = yet_to_cross(sewing, answer, square, size)
  crossings_add_up(sewing, answer, square, size)
  prove every clue in answer.puzzle.clues {
    if clue is :crossings(counted, count) and counted == square {
      count == answer.puzzle.crossings_from_first(answer.thread, square, size)
    }
  }

  prove ends.size == crossing.size
  prove every from in ends { crossing.has(true_link(answer, from)) } by {
    answer_stays_possible(sewing, answer, from)
  }

  pigeonhole(ends, from => true_link(answer, from), crossing)
}

// A player who has made no mistake never sees a clue turn red.
pub proof fn right_stitches_break_no_clue(sewing: Sewing, answer: Sewing) {
  require finishes(answer, sewing)
  claim sewing.broken_clues().is_empty()

  prove every clue in sewing.puzzle.clues {
    sewing.puzzle.verdict(sewing.thread, clue) != :broken
  } by {
    if clue is :crossings(square, _) {
      crossings_add_up(sewing, answer, square, sewing.thread.next.size)
    }
  }
}
