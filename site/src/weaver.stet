// Makes a puzzle for a dragon. It hides a random thread behind it, and then gives enough clues for
// that thread to be deduced. The same number always gives the same puzzle.
import random { Rng }
import ./deduction { deduce, links_in_reach }
import ./dragons { Dragon }
import ./grid { Hole, Square }
import ./puzzle { Clue, Puzzle }
import ./sewing { Sewing }
import ./soundness { finishes }
import ./thread { Link }

// Returns the puzzle with its answer sewn.
pub fn weave(dragon: Dragon, number: Int) -> Sewing {
  claim result.is_solved()
  claim result.puzzle.stitches == dragon.stitches() and result.puzzle.reach == dragon.reach

  // The puzzle has no other answer.
  claim every other: Sewing {
    if other.puzzle == result.puzzle and other.is_solved() {
      other.thread.next == result.thread.next
    }
  }

  // Saved games rely on this seed. pinned.tests has what's woven from it.
  claim before random.stream(seed, index) { seed == number and index == Int(dragon) }
  claim random.stream.calls.size == 1 and random.new never called

  var rng = random.stream(number, Int(dragon))
  bare = Sewing(dragon.bare_puzzle())
  tidy_links = links_in_reach(bare).filter(link => is_tidy(bare.puzzle, link))
  loop {
    route = random_route(bare, tidy_links, edit rng) else continue
    clues = enough_clues(route, dragon, edit rng) else continue
    needed = fewest_clues(route, clues, dragon.rounds)
    answer = deduce_from(route.puzzle, needed, dragon.rounds)
    if answer.is_solved() { return answer }
  }
}

// Weaving is slow, so this keeps a number together with what's woven from it.
pub type Woven {
  pub readonly dragon: Dragon,
  pub readonly number: Int,
  pub readonly answer: Sewing,
}
  claim @answer == weave(@dragon, @number)

pub fn Woven.new(dragon: Dragon, number: Int) -> Woven {
  Woven { dragon, number, answer: weave(dragon, number) }
}

// The first puzzle after this one that hides another thread.
pub fn Woven.next(self) -> Woven {
  spec left = weave(@dragon, @number).thread.next
  claim result.dragon == @dragon and result.number > @number
  claim weave(@dragon, result.number).thread.next != left
  claim every skipped in @number..result.number { weave(@dragon, skipped).thread.next == left }

  var later = copy self
  while later.answer.thread == @answer.thread { later = Woven(@dragon, later.number + 1) }

  later
}

// A hidden stitch that ran over another stitch's hole would look as if it stopped there.
fn is_tidy(puzzle: Puzzle, link: Link) -> Bool {
  hidden = puzzle.hidden(link)
  not puzzle.stitches.any(
    stitch => hidden.passes_over(stitch.start) or hidden.passes_over(stitch.end)
  )
}

// Sews at random where there's least choice. It gives none at a dead end.
fn random_route(take sewing: Sewing, links: [Link], edit rng: Rng) -> Sewing? {
  claim if result is some(route) { route.puzzle == (old sewing).puzzle }

  var choices = in_trial_order(sewing.puzzle, links, edit rng)
  while not sewing.thread.is_complete() {
    link = try choices.min_by(it => freedom(choices, it))
    sewing.sew(link) catch _ { return none }
    choices.retain(other => can_follow(sewing, link, other))
  }

  sewing
}

// A hidden stitch that lies right behind a visible one is dull, so those tend to come later. Any
// order has to stay possible, or a dragon that needs such a stitch would never be woven.
fn in_trial_order(puzzle: Puzzle, links: [Link], edit rng: Rng) -> List<Link> {
  var ranked = List<(Int, Link)>()
  for link in links {
    handicap = if puzzle.stitches.has(puzzle.hidden(link)) { 600 } else { 0 }
    ranked.push((rng.below(1000) + handicap, link))
  }

  ranked.sorted_by(((rank, _)) => rank).map(((_, link)) => link)
}

// How many choices the link's tighter end has.
fn freedom(choices: [Link], link: Link) -> Int {
  min(choices.count(it => it.from == link.from), choices.count(it => it.to == link.to))
}

// Two stitches between the same holes would lie on top of each other, so that's left out too.
fn can_follow(sewing: Sewing, sewn: Link, other: Link) -> Bool {
  if other.from == sewn.from or other.to == sewn.to { return false }
  (a, b) = (sewing.puzzle.hidden(sewn), sewing.puzzle.hidden(other))
  not (a.start == b.end and a.end == b.start) and sewing.thread.early_loop(other) is none
}

// Adds a clue wherever deduction gets stuck. It gives none if all of them wouldn't be enough.
fn enough_clues(route: Sewing, dragon: Dragon, edit rng: Rng) -> List<Clue>? {
  var unused = true_clues(route, dragon.size)
  rng.shuffle(edit unused)
  var clues = List<Clue>()
  loop {
    attempt = deduce_from(route.puzzle, clues, dragon.rounds)
    if attempt.is_solved() { return clues }
    unsettled = deduction.possible_links(attempt)
    clues.push(
      unused.remove(try unused.find_where(clue => bears_on(route.puzzle, clue, unsettled)))
    )
  }
}

// Every hidden length, and the count of every square that a thread crosses. Squares that nothing
// crosses are dull in numbers, so only those on a sparse pattern are offered.
fn true_clues(route: Sewing, size: Int) -> List<Clue> {
  var clues =
    route.thread.links().map(link => Clue.length(link.from, route.puzzle.hidden(link).length()))
  for row in 0..size - 1 {
    for column in 0..size - 1 {
      square = Square { corner: Hole { column, row } }
      count = route.puzzle.crossings(route.thread, square)
      if count > 0 or (column + 2 * row) % 5 == 0 { clues.push(:crossings(square, count)) }
    }
  }

  clues
}

fn bears_on(puzzle: Puzzle, clue: Clue, links: [Link]) -> Bool {
  match clue {
    :length(from, _) => links.count(link => link.from == from) > 1
    :crossings(square, _) => links.any(link => puzzle.hidden(link).crosses(square))
  }
}

// Takes out each clue that the others make needless.
fn fewest_clues(route: Sewing, take clues: List<Clue>, rounds: Int) -> List<Clue> {
  for at in reverse 0..clues.size {
    clue = clues.remove(at)
    if not deduce_from(route.puzzle, clues, rounds).is_solved() { clues.insert(at, clue) }
  }

  clues
}

fn deduce_from(bare: Puzzle, clues: List<Clue>, rounds: Int) -> Sewing {
  claim result.puzzle == Puzzle { ..bare, clues }
  claim every other: Sewing {
    if other.puzzle == result.puzzle and other.is_solved() { finishes(other, result) }
  }

  deduce(Sewing(Puzzle { ..bare, clues }), rounds)
}
