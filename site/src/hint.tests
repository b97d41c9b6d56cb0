import random
import ./dragons { Dragon }
import ./weaver { weave }

// Takes hints until there are none, and checks each against the answer.
fn follow_hints(take sewing: Sewing, answer: Thread) -> Sewing {
  loop {
    next_hint = hint_for(sewing, answer) else return sewing
    match next_hint {
      :mistake(link) => {
        expect not answer.has(link)
        sewing.unpick(link.from)
      }
      :forced(deduction, _) => {
        expect answer.has(deduction.link) and not sewing.thread.has(deduction.link)
        sewing.sew(deduction.link)
      }
    }
  }
}

test "hints alone solve every dragon" {
  set_time_limit(120s)
  answer = weave(each(Dragon.all), 1)
  expect follow_hints(Sewing(answer.puzzle), answer.thread).is_solved()
}

fn is_led_to_answer(dragon: Dragon, seed: u32) -> Bool {
  answer = weave(dragon, seed)
  var rng = random.new(seed)
  tried =
    rng.sample(answer.thread.links(), 6) + rng.sample(links_in_reach(Sewing(answer.puzzle)), 6)
  follow_hints(Sewing.restored(answer.puzzle, tried), answer.thread).is_solved()
}

test "they lead to the answer from any mix of right and wrong stitches" (seed: u32) {
  set_time_limit(120s)
  expect is_led_to_answer(:hatchling, seed)
}

test "they do on the larger dragons' later puzzles too" {
  set_time_limit(120s)
  expect is_led_to_answer(each(Dragon.all), each(u32(2), 3, 4, 5))
}
