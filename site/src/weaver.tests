// These tests count a puzzle's answers by trial and error, with nothing from deduction or Thread.

// Exactly `wanted` of these links are in an answer. A link is known by its place in a list.
data Demand { links: List<Int>, wanted: Int }

type Choice = undecided | used | unused

fn answers_to(puzzle: Puzzle) -> Int {
  var links = List<Link>()
  for from in 0..puzzle.stitches.size {
    for to in 0..puzzle.stitches.size {
      if puzzle.can_reach(Link { from, to }) { links.push(Link { from, to }) }
    }
  }

  count_answers(links, demands_of(puzzle, links), List.filled(links.size, Choice.undecided))
}

fn demands_of(puzzle: Puzzle, links: [Link]) -> List<Demand> {
  var demands = List<Demand>()
  for stitch in 0..puzzle.stitches.size {
    demands.push(demand(links, 1, link => link.from == stitch))
    demands.push(demand(links, 1, link => link.to == stitch))
  }

  for clue in puzzle.clues {
    demands.push(match clue {
      :length(from, steps) =>
        demand(links, 0, link => link.from == from and puzzle.hidden(link).length() != steps)
      :crossings(square, count) => demand(links, count, link => puzzle.hidden(link).crosses(square))
    })
  }

  demands
}

fn demand(links: [Link], wanted: Int, counts: fn(Link) -> Bool) -> Demand {
  Demand { links: List.filled_by(links.size, at => at).filter(at => counts(links[at])), wanted }
}

// Tries a link both ways, from the demand that has the fewest ways left to go. It stops counting
// once it has found more than one.
fn count_answers(links: [Link], demands: [Demand], take choices: List<Choice>) -> Int {
  var tightest: (Int, Int)? = none
  for need in demands {
    missing = need.wanted - need.links.count(at => choices[at] == :used)
    open = need.links.filter(at => choices[at] == :undecided)
    if not (0 <= missing <= open.size) { return 0 }
    room = min(missing, open.size - missing) * open.size
    if open.first() is some(at) and room < (tightest?.0 else Int.max_value()) {
      tightest = (room, at)
    }
  }

  (_, at) = tightest else return 1
  choices[at] = :used
  with_link = if is_in_early_loop(links, choices, links[at]) {
    0
  } else {
    count_answers(links, demands, choices)
  }

  if with_link > 1 { return with_link }
  choices[at] = :unused
  with_link + count_answers(links, demands, choices)
}

fn is_in_early_loop(links: [Link], choices: [Choice], newest: Link) -> Bool {
  var next = Map<Int, Int>()
  for at, link in links {
    if choices[at] == :used { next[link.from] = link.to }
  }

  stitch_count = links[links.size - 1].from + 1
  var stitch = newest.to
  for _ in 1..stitch_count {
    if stitch == newest.from { return true }
    stitch = next.get(stitch) else return false
  }

  false
}

test "every puzzle is solved by its answer, and has no other" {
  set_time_limit(120s)
  answer = weave(each(Dragon.all), each(1..=4))
  expect answer.is_solved()
  expect answers_to(answer.puzzle) == 1
}

test "the search does find other answers when clues are missing" {
  expect answers_to(Dragon.hatchling.bare_puzzle()) > 1
}

test "any number gives a hatchling with one answer" (number: u16) {
  set_time_limit(120s)
  answer = weave(:hatchling, number)
  expect answer.is_solved() and answers_to(answer.puzzle) == 1
}

test "a number always gives the same puzzle, and the next gives another" {
  expect weave(:serpent, 7) == weave(:serpent, 7)
  expect weave(:serpent, 7).thread != weave(:serpent, 8).thread
}

test "each dragon's first puzzle has both kinds of clue" {
  clues = weave(each(Dragon.all), 1).puzzle.clues
  expect clues.any(clue => clue is :length(_, _)) and clues.any(clue => clue is :crossings(_, _))
}
