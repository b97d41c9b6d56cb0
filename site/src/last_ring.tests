// The stitch that chalk sews, when a cross leaves its bead one open ring.
import test_tabs { css, open_tab }
import ./deduction { possible_links, links_in_reach }
import ./dragons { Dragon }
import ./playing {
  chalk, click_hole, crossed_from, drag, go_over, has_chalk_in_hand, has_lines, label_of, open_back,
  open_saved, press_hole, sew, sew_by_hints, sewn_count, status,
}
import ./sewing { Sewing }
import ./weaver { weave }

with test_tabs

test "a cross that leaves one ring sews it, as one move for Undo, Redo and saving" {
  set_time_limit(120s)
  tab = open_back()
  tab.click("Chalk")
  match each("drag", "taps", "keys") {
    "drag" => drag(tab, "D9", "G9")
    "taps" => for hole in ["D9", "G9"] { click_hole(tab, hole) }
    else => go_over(tab, ["D9 G9"])
  }

  expect label_of(tab, "D9").contains("sewn to B7") and tab.is_visible("Sewn 1 of 17")
  expect status(tab) == "D9 to B7 is sewn, since it was the only one left for that bead."
  expect has_chalk_in_hand(tab) and tab.count(css(".warns")) == 0
  tab.click("Undo")
  expect status(tab).starts_with("The chalk is in hand.")
  expect sewn_count(tab) == 0
    and tab.count(css(".back .chalk-mark")) == 0
    and tab.is_disabled("Undo")
  tab.click("Redo")
  if each(false, true) {
    tab.reload()
    tab.click("Flip to the back")
  }

  // A sewn bead shows its crosses while it's held.
  press_hole(tab, "D9")
  expect label_of(tab, "D9").starts_with("D9, sewn to B7, crossed out to G9,")
}

test "only the rings at a numbered bead's length are open" {
  tab = open_back()
  tab.click("Chalk")
  drag(tab, "C4", "E3")
  drag(tab, "C4", "C2")
  expect sewn_count(tab) == 0
  go_over(tab, ["C4 E5"])
  expect label_of(tab, "C4").contains("sewn to A3") and sewn_count(tab) == 1
}

test "chalk may sew a wrong stitch, and neither unpicking nor a reload sews it again" {
  tab = open_back()
  sew(tab, ["A3 E3"])
  chalk(tab, ["C4 A3"])
  expect label_of(tab, "C4").contains("sewn to E5")
  tab.click("Hint")
  expect status(tab) == "The stitch from C4 to E5 isn't where the thread went."
  tab.click("Unpick it")
  expect label_of(tab, "C4").starts_with("C4, bead, length 3, crossed out to A3,")
  tab.reload()
  tab.click("Hint")
  expect label_of(tab, "C4").starts_with("C4, bead, length 3, crossed out to A3,")
  expect status(tab) == "The cross from C4 to A3 is wrong. That's where the thread went."
}

test "a bead that never had two open rings isn't sewn, by a cross or by rubbing one out" {
  tab = open_back()
  for stitch in ["F1 E3", "F1 F3", "F1 F3"] {
    chalk(tab, [stitch])
    expect tab.is_visible("Sewn 0 of 17")
  }

  expect crossed_from(tab, "F1") == ["E3"]
}

test "a bead isn't sewn because another's stitch leaves it one ring, whichever tool sewed that" {
  tab = open_back()
  chalk(tab, ["A4 A3", "A4 C4"])
  if each(false, true) { sew(tab, ["D9 B7"]) } else { chalk(tab, ["D9 G9"]) }
  expect label_of(tab, "D9").contains("sewn to B7") and label_of(tab, "A4").starts_with("A4, bead")
  expect tab.is_visible("Sewn 1 of 17")
}

test "a square has no say in which rings are open" {
  tab = open_back()
  sew(tab, ["B7 A4"])
  tab.click("Chalk")
  go_over(tab, ["A4 A3", "A4 C2", "A4 C4"])
  expect label_of(tab, "A4").contains("sewn to B7")
  expect tab.count(css(`.is-broken[aria-label="Square A5–B6, crossed by 2 of 1"]`)) == 1
  expect status(tab)
    == "A4 to B7 is sewn, since it was the only one left for that bead. The square A5–B6 should have 1 thread across it, but has 2."
}

test "Chalk them sews nothing, though it leaves a bead one ring" {
  tab = open_back()
  chalk(tab, ["B7 C4"])
  sew_by_hints(tab, 7)
  tab.click("Hint")
  tab.click("Chalk them")
  expect label_of(tab, "B7").starts_with("B7, bead, crossed out to C4 and D9,")
  expect tab.is_visible("Sewn 7 of 17")
  expect status(tab).starts_with("Only one bead can get to the ring at D9.")
}

test "a last ring that would close a loop early is flagged with its whole loop, and not sewn" {
  tab = open_back()
  sew(tab, ["A3 E3", "E3 E5"])
  tab.click("Chalk")
  go_over(tab, ["F3 I2", "F3 H4", "F3 F6", "F3 C2", "F3 C4"])
  expect status(tab)
    == "F3 to F1 is the only one left, but it isn't sewn. That would close a loop too early. The loop in red has only 2 of the 17 visible stitches."
  expect has_lines(tab, ".loop .in-front", ["3,0 4,2", "4,4 3,2"])
  expect has_lines(tab, ".loop .behind", ["4,2 4,4"]) and has_lines(tab, ".closing", ["3,2 3,0"])
  expect sewn_count(tab) == 2
    and crossed_from(tab, "F3").size == 5
    and tab.count(css(".warns")) == 1
  tab.click("Undo")
  expect crossed_from(tab, "F3") == ["C2", "F6", "H4", "I2"] and tab.count(css(".loop")) == 0
}

test "on every dragon, crossing out the last wrong stitch sews just its bead, and rightly" {
  set_time_limit(120s)
  dragon = each(Dragon.all)
  woven = weave(dragon, 1)
  bare = Sewing(woven.puzzle)
  wrong =
    possible_links(bare).last_where(link => not woven.thread.has(link)) else panic("no choice")
  right = woven.puzzle.hidden(woven.thread.links()[wrong.from])
  tab = open_saved(
    dragon,
    [],
    crosses: links_in_reach(bare).filter(link => link != wrong and not woven.thread.has(link)),
  )
  expect sewn_count(tab) == 0
  tab.press("c")
  go_over(tab, ["{right.start.name()} {woven.puzzle.hidden(wrong).end.name()}"])
  expect status(tab).starts_with("{right.start.name()} to {right.end.name()} is sewn")
  expect sewn_count(tab) == 1
}

test "the legend and the list of keys both say that chalk sews a last ring" {
  tab = open_tab("/")
  expect tab.has_text(css(".legend"), "only one open ring, that stitch is sewn for you")
  tab.click("Play with the keyboard")
  expect tab.has_text(css("dialog"), "A cross that leaves its bead one open ring sews that stitch.")
}
