import random
import ./dragons { Dragon }
import ./weaver { weave }

// What goes wrong if a player does try this link.
fn harm_of_trying(take sewing: Sewing, link: Link) -> Obstacle? {
  (puzzle, hidden) = (copy sewing.puzzle, sewing.puzzle.hidden(link))
  for clue in puzzle.clues {
    if clue is :length(from, steps) and from == link.from and steps != hidden.length() {
      return :wrong_length(hidden.length(), steps)
    }
  }

  crossing = sewing.thread.links().map(it => puzzle.hidden(it)) + [hidden]
  for clue in puzzle.clues {
    if clue is :crossings(square, count) and crossing.count(it => it.crosses(square)) > count {
      return :full_square(square)
    }
  }

  sewing.sew(link) catch refusal {
    :early_loop(stitches) = refusal else panic("the link isn't free and in reach")
    return :early_loop(stitches)
  }

  none
}

// A hint says what "any other" stitch would do, so this tries them all.
fn rivals_by_trying(sewing: Sewing, deduction: Deduction) -> List<Rival> {
  var rivals = List<Rival>()
  for rival in links_in_reach(sewing) {
    harm = harm_of_trying(sewing, rival)
    is_rival = match deduction.reason {
      :only_way_out => rival.from == deduction.link.from and rival != deduction.link
      :only_way_in => rival.to == deduction.link.to and rival != deduction.link
      :square_needs_it(square) => sewing.puzzle.hidden(rival).crosses(square) and harm is not none
    }

    if is_rival {
      found = harm else panic("the hint says that a good stitch is ruled out")
      rivals.push(Rival { link: rival, obstacle: found })
    }
  }

  rivals
}

// Takes hints until there are none, and checks each against the answer.
fn follow_hints(take board: Board, answer: Thread) -> Sewing {
  loop {
    next_hint = hint_for(board, answer) else return board.sewing
    match next_hint {
      :mistake(link) => {
        expect not answer.has(link)
        board.unpick(link.from)
      }
      :wrong_cross(link) => {
        expect answer.has(link) and board.crosses.has(link)
        expect board.chalk(link) is none
      }
      :forced(deduction, rivals) => {
        expect rivals.sorted_by(it => (it.link.from, it.link.to))
          == rivals_by_trying(board.sewing, deduction)
        expect not rivals.any(rival => answer.has(rival.link))
        expect answer.has(deduction.link) and not board.sewing.thread.has(deduction.link)
        board.sew(deduction.link)
      }
    }
  }
}

test "hints alone solve every dragon" {
  set_time_limit(120s)
  answer = weave(each(Dragon.all), 1)
  expect follow_hints(Board(Sewing(answer.puzzle)), answer.thread).is_solved()
}

fn is_led_to_answer(dragon: Dragon, seed: u32) -> Bool {
  answer = weave(dragon, seed)
  var rng = random.new(seed)
  in_reach = links_in_reach(Sewing(answer.puzzle))
  tried = rng.sample(answer.thread.links(), 6) + rng.sample(in_reach, 6)
  crosses = rng.sample(in_reach, rng.below(in_reach.size + 1))
  follow_hints(Board.restored(answer.puzzle, tried, crosses), answer.thread).is_solved()
}

test "they lead to the answer from any mix of right and wrong stitches" (seed: u32) {
  set_time_limit(120s)
  expect is_led_to_answer(:hatchling, seed)
}

test "they do on the larger dragons' later puzzles too" {
  set_time_limit(120s)
  expect is_led_to_answer(each(Dragon.all), each(u32(2), 3, 4, 5))
}

test "they do when every stitch is crossed out" {
  set_time_limit(120s)
  answer = weave(each(Dragon.all), 1)
  board = Board.restored(answer.puzzle, [], links_in_reach(Sewing(answer.puzzle)))
  expect follow_hints(board, answer.thread).is_solved()
}
