import test_tabs { css, wait }
import ./deduction { possible_links, links_in_reach }
import ./dragons { Dragon }
import ./playing {
  answer, chalk, click_hole, crossed_from, drag, go_over, has_chalk_in_hand, has_lines, is_back_up,
  label_of, open_back, open_saved, point_to, press_hole, sew, sew_by_hints, sewn_count, status,
  stroke,
}
import ./sewing { Sewing }
import ./weaver { weave }

with test_tabs

test "a cross sews nothing, outlasts a reload, and stops the needle in just its own direction" {
  tab = open_back()
  tab.click("Chalk")
  drag(tab, "A4", "B7")
  expect has_chalk_in_hand(tab) and tab.is_visible("Sewn 0 of 17")
  expect tab.count(css(`[aria-label="Square A5–B6, crossed by 0 of 1"]`)) == 1

  tab.reload()
  tab.click("Flip to the back")
  expect label_of(tab, "A4") == "A4, bead, crossed out to B7, ring, front stitch to A3"
  expect not has_chalk_in_hand(tab)
  sew(tab, ["A4 B7"])
  expect status(tab)
    == "A4 to B7 is crossed out. To rub the cross out, take the chalk and go over that stitch again."
  expect sewn_count(tab) == 0
  sew(tab, ["B7 A4"])
  expect label_of(tab, "B7").contains("sewn to A4")
}

test "two taps cross a stitch out, and two more rub the cross out" {
  tab = open_back()
  tab.press("c")
  expect has_chalk_in_hand(tab) and status(tab).starts_with("The chalk is in hand.")
  for is_crossed in [true, false] {
    click_hole(tab, "F3")
    click_hole(tab, "F6")
    expect crossed_from(tab, "F3").has("F6") == is_crossed and sewn_count(tab) == 0
  }
}

test "chalk refuses a stitch that's too far or sewn, and neither is a move" {
  tab = open_back()
  tab.click("Chalk")
  drag(tab, "A3", "F3")
  expect status(tab) == "F3 is 5 steps away, and the reach is only 4."
  tab.click("Chalk")
  drag(tab, "A3", "E3")
  tab.click("Chalk")
  drag(tab, "A3", "E3")
  expect status(tab).starts_with("A3 to E3 is sewn")
  tab.press("escape")
  stroke(tab, [(6.0, 2.0)])
  expect status(tab).starts_with("A3 to E3 is sewn") and sewn_count(tab) == 1
  tab.click("Undo")
  expect sewn_count(tab) == 0 and crossed_from(tab, "A3").is_empty() and tab.is_disabled("Undo")
}

test "chalk doesn't unpick by a key or a button, or move a stitch" {
  tab = open_back()
  sew(tab, ["F3 F6"])
  press_hole(tab, "F3")
  expect tab.is_visible("Unpick it")
  tab.press("c")
  expect not tab.is_visible("Unpick it")
  tab.press(each("delete", "backspace"))
  expect status(tab).starts_with("F3 to F6 is sewn")
  go_over(tab, ["F3 H4"])
  expect label_of(tab, "F3").contains("sewn to F6")
}

test "switching tools keeps hold of a bead, and chalk is offered every length in reach" {
  tab = open_back()
  press_hole(tab, "F1")
  tab.press("c")
  expect status(tab).starts_with("The chalk is at F1. Choose a ring up to 4 steps away")
  expect tab.attribute(css(".diamond"), "points") == "0,-4 4,0 0,4 -4,0"
  expect tab.count(css(".offered")) == 4
}

test "an early loop is refused as one though it's crossed out, and Start over is one move" {
  tab = open_back()
  sew(tab, ["A3 E3", "E3 E5"])
  chalk(tab, ["F3 F1"])
  sew(tab, ["F3 F1"])
  expect status(tab).ends_with("The loop in red has only 2 of the 17 visible stitches.")
  expect has_lines(tab, ".loop .in-front", ["3,0 4,2", "4,4 3,2"])
  tab.click("Start over")
  expect sewn_count(tab) == 0 and crossed_from(tab, "F3").is_empty()
  tab.click("Undo")
  expect sewn_count(tab) == 2 and crossed_from(tab, "F3") == ["F1"]
}

test "chalk on a solved cloth doesn't start the show again, or make New puzzle ask" {
  tab = open_back()
  sew(tab, answer)
  chalk(tab, ["F1 E3", "F1 C2"])
  if each(false, true) { tab.click("Undo") }
  wait(3s)
  expect is_back_up(tab)
  tab.click("New puzzle")
  expect tab.texts(css(".tally h2")) == ["Hatchling no. 2"] and crossed_from(tab, "F1").is_empty()
}

test "the cloth says which tool is in hand, and chalk trails no thread" {
  tab = open_back()
  click_hole(tab, "F3")
  point_to(tab, "F6")
  expect tab.texts(css(".in-hand")) == ["Needle in hand"] and tab.count(css(".trailing .gold")) == 1
  tab.press("c")
  expect tab.texts(css(".chalking .in-hand")) == ["Chalk in hand"]
  expect tab.count(css(".trailing .gold")) == 0 and tab.count(css(".chalk-stroke")) == 1
}

test "a cross that leaves one ring sews it, as one move for Undo, Redo and saving" {
  set_time_limit(120s)
  tab = open_back()
  tab.click("Chalk")
  match each("drag", "taps", "keys") {
    "drag" => drag(tab, "D9", "G9")
    "taps" => for hole in ["D9", "G9"] { click_hole(tab, hole) }
    else => go_over(tab, ["D9 G9"])
  }

  expect label_of(tab, "D9").contains("sewn to B7") and tab.is_visible("Sewn 1 of 17")
  expect status(tab) == "D9 to B7 is sewn, since it was the only one left for that bead."
  expect has_chalk_in_hand(tab) and tab.count(css(".warns")) == 0
  tab.click("Undo")
  expect status(tab).starts_with("The chalk is in hand.")
  expect sewn_count(tab) == 0
    and tab.count(css(".back .chalk-mark")) == 0
    and tab.is_disabled("Undo")
  tab.click("Redo")
  if each(false, true) {
    tab.reload()
    tab.click("Flip to the back")
  }

  // A sewn bead shows its crosses while it's held.
  press_hole(tab, "D9")
  expect label_of(tab, "D9").starts_with("D9, sewn to B7, crossed out to G9,")
}

test "only the rings at a numbered bead's length are open" {
  tab = open_back()
  tab.click("Chalk")
  drag(tab, "C4", "E3")
  drag(tab, "C4", "C2")
  expect sewn_count(tab) == 0
  go_over(tab, ["C4 E5"])
  expect label_of(tab, "C4").contains("sewn to A3") and sewn_count(tab) == 1
}

test "chalk may sew a wrong stitch, and neither unpicking nor a reload sews it again" {
  tab = open_back()
  sew(tab, ["A3 E3"])
  chalk(tab, ["C4 A3"])
  expect label_of(tab, "C4").contains("sewn to E5")
  tab.click("Hint")
  expect status(tab) == "The stitch from C4 to E5 isn't where the thread went."
  tab.click("Unpick it")
  expect label_of(tab, "C4").starts_with("C4, bead, length 3, crossed out to A3,")
  tab.reload()
  tab.click("Hint")
  expect label_of(tab, "C4").starts_with("C4, bead, length 3, crossed out to A3,")
  expect status(tab) == "The cross from C4 to A3 is wrong. That's where the thread went."
}

test "a bead that never had two open rings isn't sewn, by a cross or by rubbing one out" {
  tab = open_back()
  for stitch in ["F1 E3", "F1 F3", "F1 F3"] {
    chalk(tab, [stitch])
    expect tab.is_visible("Sewn 0 of 17")
  }

  expect crossed_from(tab, "F1") == ["E3"]
}

test "a bead isn't sewn because another's stitch leaves it one ring, whichever tool sewed that" {
  tab = open_back()
  chalk(tab, ["A4 A3", "A4 C4"])
  if each(false, true) { sew(tab, ["D9 B7"]) } else { chalk(tab, ["D9 G9"]) }
  expect label_of(tab, "D9").contains("sewn to B7") and label_of(tab, "A4").starts_with("A4, bead")
  expect tab.is_visible("Sewn 1 of 17")
}

test "a square has no say in which rings are open" {
  tab = open_back()
  sew(tab, ["B7 A4"])
  tab.click("Chalk")
  go_over(tab, ["A4 A3", "A4 C2", "A4 C4"])
  expect label_of(tab, "A4").contains("sewn to B7")
  expect tab.count(css(`.is-broken[aria-label="Square A5–B6, crossed by 2 of 1"]`)) == 1
  expect status(tab)
    == "A4 to B7 is sewn, since it was the only one left for that bead. The square A5–B6 should have 1 thread across it, but has 2."
}

test "Chalk them sews nothing, though it leaves a bead one ring" {
  tab = open_back()
  chalk(tab, ["B7 C4"])
  sew_by_hints(tab, 7)
  tab.click("Hint")
  tab.click("Chalk them")
  expect label_of(tab, "B7").starts_with("B7, bead, crossed out to C4 and D9,")
  expect tab.is_visible("Sewn 7 of 17")
  expect status(tab).starts_with("Only one bead can get to the ring at D9.")
}

test "a last ring that would close a loop early is flagged with its whole loop, and not sewn" {
  tab = open_back()
  sew(tab, ["A3 E3", "E3 E5"])
  tab.click("Chalk")
  go_over(tab, ["F3 I2", "F3 H4", "F3 F6", "F3 C2", "F3 C4"])
  expect status(tab)
    == "F3 to F1 is the only one left, but it isn't sewn. That would close a loop too early. The loop in red has only 2 of the 17 visible stitches."
  expect has_lines(tab, ".loop .in-front", ["3,0 4,2", "4,4 3,2"])
  expect has_lines(tab, ".loop .behind", ["4,2 4,4"]) and has_lines(tab, ".closing", ["3,2 3,0"])
  expect sewn_count(tab) == 2
    and crossed_from(tab, "F3").size == 5
    and tab.count(css(".warns")) == 1
  tab.click("Undo")
  expect crossed_from(tab, "F3") == ["C2", "F6", "H4", "I2"] and tab.count(css(".loop")) == 0
}

test "on every dragon, crossing out the last wrong stitch sews just its bead, and rightly" {
  set_time_limit(120s)
  dragon = each(Dragon.all)
  woven = weave(dragon, 1)
  bare = Sewing(woven.puzzle)
  wrong =
    possible_links(bare).last_where(link => not woven.thread.has(link)) else panic("no choice")
  right = woven.puzzle.hidden(woven.thread.links()[wrong.from])
  tab = open_saved(
    dragon,
    [],
    crosses: links_in_reach(bare).filter(link => link != wrong and not woven.thread.has(link)),
  )
  expect sewn_count(tab) == 0
  tab.press("c")
  go_over(tab, ["{right.start.name()} {woven.puzzle.hidden(wrong).end.name()}"])
  expect status(tab).starts_with("{right.start.name()} to {right.end.name()} is sewn")
  expect sewn_count(tab) == 1
}
