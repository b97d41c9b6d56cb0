// The reasoning that a player can do by looking at the cloth, with no notes and no guesses. The
// weaver adds clues until this is enough, and hints are drawn from it.
import ./grid { Square }
import ./puzzle { Clue }
import ./sewing { Sewing }
import ./soundness { finishes }
import ./thread { Link }

pub type Reason =
  // The loose end has nowhere else to go.
  | only_way_out
  // No other loose end can get to that start.
  | only_way_in
  // The square needs every thread that could still cross it.
  | square_needs_it(Square)

pub data Deduction { link: Link, reason: Reason }

// Why a loose end can't go to a free start that's within its reach.
pub type Obstacle =
  | wrong_length(steps: Int, given: Int)
  | full_square(Square)
  | early_loop(stitches: List<Int>)

// The links that are forced by what's been sewn. One that's forced twice over is listed twice.
pub fn deductions(sewing: Sewing) -> List<Deduction> {
  claim never panics
  claim every it in result { is_forced(sewing, possible_links(sewing), it) }

  possible = possible_links(sewing)
  var found = List<Deduction>()
  for link in possible {
    if possible.all(other => other.from != link.from or other == link) {
      found.push(Deduction { link, reason: :only_way_out })
    }

    if possible.all(other => other.to != link.to or other == link) {
      found.push(Deduction { link, reason: :only_way_in })
    }
  }

  for clue in sewing.puzzle.clues {
    :crossings(square, count) = clue else continue
    crossing = possible.filter(link => sewing.puzzle.hidden(link).crosses(square))
    if sewing.puzzle.crossings(sewing.thread, square) + crossing.size == count {
      for link in crossing {
        found.push(Deduction { link, reason: :square_needs_it(square) })
      }
    }
  }

  found
}

pub spec fn is_forced(sewing: Sewing, possible: [Link], deduction: Deduction) -> Bool {
  link = deduction.link
  possible.has(link) and match deduction.reason {
    :only_way_out => every other in possible { other.from != link.from or other == link }
    :only_way_in => every other in possible { other.to != link.to or other == link }
    :square_needs_it(square) => sewing.puzzle.hidden(link).crosses(square)
      and any clue in sewing.puzzle.clues {
        clue is :crossings(counted, count)
          and counted == square
          and count == most_crossings(sewing, possible, square)
      }
  }
}

pub spec fn most_crossings(sewing: Sewing, possible: [Link], square: Square) -> Int {
  sewing.puzzle.crossings_from_first(sewing.thread, square, sewing.thread.next.size)
    + possible.filter(link => sewing.puzzle.hidden(link).crosses(square)).size
}

// The links that could be sewn next without breaking a rule or a clue.
pub fn possible_links(sewing: Sewing) -> List<Link> {
  claim never panics
  claim every link in result { is_in_reach(sewing, link) }
  claim every link: Link {
    if is_in_reach(sewing, link) { result.has(link) == not is_forbidden(sewing, link) }
  }

  links_in_reach(sewing).filter(link => obstacle(sewing, link) is none)
}

// The links from a loose end to a free start that are short enough.
pub fn links_in_reach(sewing: Sewing) -> List<Link> {
  claim never panics
  claim every link in result { is_in_reach(sewing, link) }
  claim every link: Link {
    if is_in_reach(sewing, link) { result.has(link) }
  }

  var links = List<Link>()
  for from, following in sewing.thread.next {
    if following is not none { continue }
    for to in 0..sewing.thread.next.size {
      invariant every done: Link {
        if is_in_reach(sewing, done)
            and (done.from < from or (done.from == from and done.to < to)) {
          links.has(done)
        }
      }

      link = Link { from, to }
      if sewing.puzzle.can_reach(link) and not sewing.thread.is_reached(to) { links.push(link) }
    }
  }

  links
}

pub spec fn is_in_reach(sewing: Sewing, link: Link) -> Bool {
  0 <= link.from < sewing.thread.next.size
    and 0 <= link.to < sewing.thread.next.size
    and sewing.thread.next[link.from] is none
    and sewing.puzzle.can_reach(link)
    and not sewing.thread.is_reached(link.to)
}

// The first reason that's true, if any is.
pub fn obstacle(sewing: Sewing, link: Link) -> Obstacle? {
  claim (result is not none) == is_forbidden(sewing, link)
  claim if result is some(found) { is_first_reason(sewing, link, found) }

  steps = sewing.puzzle.hidden(link).length()
  if sewing.puzzle.given_length(link.from) is some(given) and given != steps {
    return :wrong_length(steps, given)
  }

  overfilled = sewing.puzzle.clues.first_where(clue => would_overfill(sewing, link, clue))
  if overfilled is some(:crossings(square, _)) { return :full_square(square) }
  :early_loop(try sewing.thread.early_loop(link))
}

pub spec fn is_forbidden(sewing: Sewing, link: Link) -> Bool {
  has_wrong_length(sewing, link)
    or overfills_any(sewing, link)
    or sewing.thread.early_loop(link) is not none
}

// Whether an obstacle is true in every detail, and no earlier kind is.
pub spec fn is_first_reason(sewing: Sewing, link: Link, reason: Obstacle) -> Bool {
  match reason {
    :wrong_length(steps, given) => steps == sewing.puzzle.hidden(link).length()
      and sewing.puzzle.clues.has(:length(link.from, given))
      and steps != given
    :full_square(square) => not has_wrong_length(sewing, link) and any clue in sewing.puzzle.clues {
      clue is :crossings(counted, count)
        and counted == square
        and overfills(sewing, link, square, count)
    }
    :early_loop(stitches) => not has_wrong_length(sewing, link)
      and not overfills_any(sewing, link)
      and sewing.thread.is_early_loop(stitches, link)
  }
}

pub spec fn has_wrong_length(sewing: Sewing, link: Link) -> Bool {
  sewing.puzzle.given_length(link.from) is some(given)
    and given != sewing.puzzle.hidden(link).length()
}

spec fn overfills_any(sewing: Sewing, link: Link) -> Bool {
  any clue in sewing.puzzle.clues {
    clue is :crossings(square, count) and overfills(sewing, link, square, count)
  }
}

spec fn overfills(sewing: Sewing, link: Link, square: Square, count: Int) -> Bool {
  sewing.puzzle.hidden(link).crosses(square)
    and sewing.puzzle.crossings(sewing.thread, square) + 1 > count
}

fn would_overfill(sewing: Sewing, link: Link, clue: Clue) -> Bool {
  :crossings(square, count) = clue else return false
  sewing.puzzle.hidden(link).crosses(square)
    and sewing.puzzle.crossings(sewing.thread, square) >= count
}

// Sews all that's forced, and then all that's forced by that, for at most so many rounds.
pub fn deduce(take sewing: Sewing, rounds: Int) -> Sewing {
  claim result.puzzle == (old sewing).puzzle

  // No answer is lost on the way.
  claim every answer: Sewing {
    if finishes(answer, old sewing) { finishes(answer, result) }
  }

  for _ in 0..rounds {
    invariant every answer: Sewing {
      if finishes(answer, old sewing) { finishes(answer, sewing) }
    }

    forced = deductions(sewing)
    if forced.is_empty() { break }
    prove every answer: Sewing {
      if finishes(answer, old sewing) {
        every it in forced { answer.thread.has(it.link) }
      }
    } by {
      soundness.deductions_are_right(sewing, answer)
    }

    // Forced links can only clash if the puzzle has no answer from here.
    for deduction in forced {
      sewing.sew(deduction.link) catch _ { return sewing }
    }
  }

  sewing
}
