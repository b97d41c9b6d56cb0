import random
import ./dragons { Dragon }
import ./weaver { weave }

// What goes wrong if a player does try this link.
fn harm_of_trying(take sewing: Sewing, link: Link) -> Obstacle? {
  (puzzle, hidden) = (copy sewing.puzzle, sewing.puzzle.hidden(link))
  if puzzle.clues.any(
    clue => clue is :length(from, steps) and from == link.from and steps != hidden.length()
  ) {
    return :wrong_length
  }

  crossing = sewing.thread.links().map(it => puzzle.hidden(it)) + [hidden]
  if puzzle.clues.any(
    clue => clue is :crossings(square, count) and crossing.count(it => it.crosses(square)) > count
  ) {
    return :full_square
  }

  sewing.sew(link) catch _ { return :early_loop }
  none
}

// A hint says what "any other" stitch would do, so this tries them all.
fn harms_of_rivals(sewing: Sewing, deduction: Deduction) -> List<Obstacle> {
  var harms = List<Obstacle>()
  for rival in links_in_reach(sewing) {
    harm = harm_of_trying(sewing, rival)
    is_rival = match deduction.reason {
      :only_way_out => rival.from == deduction.link.from and rival != deduction.link
      :only_way_in => rival.to == deduction.link.to and rival != deduction.link
      :square_needs_it(square) => sewing.puzzle.hidden(rival).crosses(square) and harm is not none
    }

    if is_rival {
      harms.push(harm else panic("the hint says that a good stitch is ruled out"))
    }
  }

  Obstacle.all.filter(kind => harms.has(kind))
}

// Takes hints until there are none, and checks each against the answer.
fn follow_hints(take sewing: Sewing, answer: Thread) -> Sewing {
  loop {
    next_hint = hint_for(sewing, answer) else return sewing
    match next_hint {
      :mistake(link) => {
        expect not answer.has(link)
        sewing.unpick(link.from)
      }
      :forced(deduction, obstacles) => {
        expect obstacles == harms_of_rivals(sewing, deduction)
        expect answer.has(deduction.link) and not sewing.thread.has(deduction.link)
        sewing.sew(deduction.link)
      }
    }
  }
}

test "hints alone solve every dragon" {
  set_time_limit(120s)
  answer = weave(each(Dragon.all), 1)
  expect follow_hints(Sewing(answer.puzzle), answer.thread).is_solved()
}

fn is_led_to_answer(dragon: Dragon, seed: u32) -> Bool {
  answer = weave(dragon, seed)
  var rng = random.new(seed)
  tried =
    rng.sample(answer.thread.links(), 6) + rng.sample(links_in_reach(Sewing(answer.puzzle)), 6)
  follow_hints(Sewing.restored(answer.puzzle, tried), answer.thread).is_solved()
}

test "they lead to the answer from any mix of right and wrong stitches" (seed: u32) {
  set_time_limit(120s)
  expect is_led_to_answer(:hatchling, seed)
}

test "they do on the larger dragons' later puzzles too" {
  set_time_limit(120s)
  expect is_led_to_answer(each(Dragon.all), each(u32(2), 3, 4, 5))
}
