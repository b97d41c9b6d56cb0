import test_tabs { css }
import ./board { Board }
import ./dragons { Dragon }
import ./playing {
  click_hole, drag, has_lines, open_back, open_saved, place_on_back, point_to, press_hole, sew,
  sewn_count, status, stroke,
}
import ./sewing { Sewing }
import ./weaver { weave }

with test_tabs

test "a stitch that would close a loop early is refused, and the whole loop is drawn" {
  tab = open_back()

  // The front goes F3 to I2, I5 to F6, and E3 to E5. The stitch from G9 is no part of the loop.
  drag(tab, "I2", "I5")
  drag(tab, "G9", "D9")
  drag(tab, "F6", "E3")
  drag(tab, "E5", "F3")
  expect status(tab)
    == "That would close a loop too early. The loop in red has only 3 of the 17 visible stitches."
  expect has_lines(tab, ".loop .in-front", ["3,2 0,1", "0,4 3,5", "4,2 4,4"])
  expect has_lines(tab, ".loop .behind", ["0,1 0,4", "3,5 4,2"])
  expect has_lines(tab, ".loop .closing", ["4,4 3,2"])
  expect sewn_count(tab) == 3

  stroke(tab, [(6.0, 5.0)])
  expect tab.count(css(".loop")) == 0
}

// Each stretch of the answer whose last stitch is within reach of its first, short of the whole.
fn early_loops_in(answer: Sewing) -> List<List<Int>> {
  count = answer.puzzle.stitches.size
  var loops = List<List<Int>>()
  for first in 0..count {
    onward = answer.thread.onward_from(first)
    for size in 2..count {
      if answer.puzzle.can_reach(Link { from: onward[size - 1], to: first }) {
        loops.push(onward[..size])
      }
    }
  }

  loops
}

fn line_on_back(dragon: Dragon, stitch: Stitch) -> Text {
  ends = [stitch.start, stitch.end].map(hole => place_on_back(dragon, hole))
  ends.map(((x, y)) => "{x},{y}").join(" ")
}

test "a long loop is drawn whole on every dragon, up to one that leaves out a single stitch" {
  set_time_limit(120s)
  dragon = each(Dragon.all)
  answer = weave(dragon, 1)
  front = answer.puzzle.stitches
  size = each(5, front.size / 2, front.size - 1)
  stitches = early_loops_in(answer).first_where(it => it.size == size) else panic("no such loop")
  links = List.filled_by(size, at => Link { from: stitches[at], to: stitches[(at + 1) % size] })
  behind = links.map(link => Stitch { start: front[link.from].end, end: front[link.to].start })
  closing = behind[size - 1]

  tab = open_saved(dragon, links[..size - 1])
  sew(tab, ["{closing.start.name()} {closing.end.name()}"])
  expect status(tab).ends_with("has only {size} of the {front.size} visible stitches.")
  expect has_lines(tab, ".loop .in-front", stitches.map(it => line_on_back(dragon, front[it])))
  expect has_lines(tab, ".loop .behind", behind[..size - 1].map(it => line_on_back(dragon, it)))
  expect has_lines(tab, ".loop .closing", [line_on_back(dragon, closing)])
  expect tab.is_visible(css(".loop .closing polyline")) and sewn_count(tab) == size - 1
}

test "a stitch back to its own start is a loop of one" {
  tab = open_back()
  drag(tab, "E5", "E3")
  expect status(tab).ends_with("the stitch would only lead back to itself.")
  expect has_lines(tab, ".loop", ["4,2 4,4", "4,4 4,2"])
}

test "the needle shows its reach, the free rings in it, and the strand behind it" {
  tab = open_back()
  drag(tab, "I2", "I5")
  click_hole(tab, "F6")
  expect tab.attribute(css(".diamond"), "points") == "0,-4 4,0 0,4 -4,0"
  expect tab.attribute(css(".diamond"), "transform") == "translate(3 5)"
  expect tab.count(css(".offered .ring")) == 7
  for hole in ["E3", "E5", "F3", "H4", "G7", "I7", "G9"] {
    expect tab.count(css("#hole-{hole}.offered .ring")) == 1
  }

  expect has_lines(tab, ".strand", ["3,2 0,1", "0,1 0,4", "0,4 3,5"])
}

test "a dragon with a longer reach shows it, states it and keeps to it" {
  // The ring at J5 is 5 steps from F4, and the one at C7 is 6.
  tab = open_saved(:elder, [])
  press_hole(tab, "F4")
  expect status(tab).contains("up to 5 steps away")
  expect tab.attribute(css(".diamond"), "points") == "0,-5 5,0 0,5 -5,0"
  expect tab.count(css("#hole-J5.offered")) == 1 and tab.count(css("#hole-C7.offered")) == 0

  tab.point_at(css(".back"), 3.0, 4.0)
  expect tab.texts(css(".steps text")) == ["5 steps"] and tab.count(css(".too-far")) == 0
  tab.point_at(css(".back"), 10.0, 6.0)
  expect tab.texts(css(".too-far text")) == ["6 steps"]

  press_hole(tab, "C7")
  expect status(tab) == "C7 is 6 steps away, and the reach is only 5." and sewn_count(tab) == 0
  sew(tab, ["F4 J5"])
  expect sewn_count(tab) == 1
}

test "a length clue narrows the reach to that length" {
  tab = open_back()
  click_hole(tab, "F1")
  expect status(tab).starts_with("The needle is at F1. Choose a ring exactly 2 steps away")
  expect tab.attribute(css(".diamond.exact"), "points") == "0,-2 2,0 0,2 -2,0"
  expect tab.count(css(".offered")) == 1 and tab.count(css("#hole-F3.offered")) == 1
}

test "the steps are counted as the needle moves" {
  tab = open_back()
  click_hole(tab, "F3")
  point_to(tab, "I2")
  expect tab.texts(css(".steps text")) == ["4 steps"] and tab.count(css(".too-far")) == 0
  expect has_lines(tab, ".steps", ["3,2 0,2 0,1"])
  point_to(tab, "I5")
  expect tab.texts(css(".too-far text")) == ["5 steps"]
}

// What's drawn later lies on top, however the halo swells.
test "a hint's circle is drawn under every hole, square and thread" {
  (sewn, place) = each((0, `[cx="1.5"][cy="0.5"]`), (1, `[cx="3"][cy="0"]`))
  tab = open_back()
  if sewn == 1 { sew(tab, ["I2 F1"]) }
  tab.click("Hint")
  expect tab.count(css(".halo{place} + .hinted{place}")) == 1
  expect tab.count(css(".hinted ~ .holes")) == 9 and tab.count(css(".hinted ~ .tint")) == 4
  expect tab.count(css(".hinted ~ .shadow")) == 17 and tab.count(css(".hinted ~ .hole")) == 17
  expect tab.count(css(".hinted ~ .sewn")) == sewn
}

test "the veil of a rival's loop fades the threads, and has a window for the hint's circle" {
  tab = open_back()
  sew(tab, ["I2 F1", "F1 F3", "A3 E3", "E3 E5", "E5 H4", "I5 I2", "C4 A3"])
  tab.click("Hint")
  tab.click("Show why")
  expect tab.count(css(`.halo[cx="5"][cy="8"][r="1.02"] ~ .sewn ~ .veil`)) == 1

  // The window goes the other way round from the veil's edge, which is what leaves it unfilled.
  expect tab.attribute(css(".veil"), "d")
    == "M-2 -2h12v12h-12zM5 8m0 -1.14a1.14 1.14 0 0 0 0 2.28a1.14 1.14 0 0 0 0 -2.28z"
}

// Takes hints until one has a rival whose loop has several stitches. It gives what's sewn by then,
// the rival's place in the hint, and the loop.
fn first_long_rival_loop(answer: Sewing) -> (List<Link>, Int, List<Int>) {
  var played = Board(Sewing(answer.puzzle))
  loop {
    some(:forced(step, rivals)) = hint.hint_for(played, answer.thread) else panic("no such hint")
    for at, rival in rivals {
      if rival.obstacle is :early_loop(stitches) and stitches.size >= 3 {
        return (played.sewing.thread.links(), at, stitches)
      }
    }

    played.sew(step.link)
  }
}

test "Show why draws the whole of a rival's long loop" {
  set_time_limit(120s)
  answer = weave(:firedrake, 1)
  front = answer.puzzle.stitches
  (links, place, stitches) = first_long_rival_loop(answer)
  size = stitches.size
  behind = List.filled_by(size, at => {
    (from, to) = (stitches[at], stitches[(at + 1) % size])
    line_on_back(:firedrake, Stitch { start: front[from].end, end: front[to].start })
  })

  tab = open_saved(:firedrake, links)
  tab.click("Hint")
  for _ in 0..=place { tab.click("Show why") }
  expect status(tab).contains("would close a loop early, with {size} visible stitches.")
  expect has_lines(tab, ".loop .in-front", stitches.map(it => line_on_back(:firedrake, front[it])))
  expect has_lines(tab, ".loop .behind", behind[..size - 1])
  expect has_lines(tab, ".rival", behind[size - 1..])
}
