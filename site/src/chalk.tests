// Crossing stitches out on the page. last_ring.tests has what chalk sews.
import test_tabs { css, wait }
import ./playing {
  answer, chalk, click_hole, crossed_from, drag, go_over, has_chalk_in_hand, has_lines, is_back_up,
  label_of, open_back, point_to, press_hole, sew, sewn_count, status, stroke,
}

with test_tabs

test "a cross sews nothing, outlasts a reload, and stops the needle in just its own direction" {
  tab = open_back()
  tab.click("Chalk")
  drag(tab, "A4", "B7")
  expect has_chalk_in_hand(tab) and tab.is_visible("Sewn 0 of 17")
  expect tab.count(css(`[aria-label="Square A5–B6, crossed by 0 of 1"]`)) == 1

  tab.reload()
  tab.click("Flip to the back")
  expect label_of(tab, "A4") == "A4, bead, crossed out to B7, ring, front stitch to A3"
  expect not has_chalk_in_hand(tab)
  sew(tab, ["A4 B7"])
  expect status(tab)
    == "A4 to B7 is crossed out. To rub the cross out, take the chalk and go over that stitch again."
  expect sewn_count(tab) == 0
  sew(tab, ["B7 A4"])
  expect label_of(tab, "B7").contains("sewn to A4")
}

test "two taps cross a stitch out, and two more rub the cross out" {
  tab = open_back()
  tab.press("c")
  expect has_chalk_in_hand(tab) and status(tab).starts_with("The chalk is in hand.")
  for is_crossed in [true, false] {
    click_hole(tab, "F3")
    click_hole(tab, "F6")
    expect crossed_from(tab, "F3").has("F6") == is_crossed and sewn_count(tab) == 0
  }
}

test "chalk refuses a stitch that's too far or sewn, and neither is a move" {
  tab = open_back()
  tab.click("Chalk")
  drag(tab, "A3", "F3")
  expect status(tab) == "F3 is 5 steps away, and the reach is only 4."
  tab.click("Chalk")
  drag(tab, "A3", "E3")
  tab.click("Chalk")
  drag(tab, "A3", "E3")
  expect status(tab).starts_with("A3 to E3 is sewn")
  tab.press("escape")
  stroke(tab, [(6.0, 2.0)])
  expect status(tab).starts_with("A3 to E3 is sewn") and sewn_count(tab) == 1
  tab.click("Undo")
  expect sewn_count(tab) == 0 and crossed_from(tab, "A3").is_empty() and tab.is_disabled("Undo")
}

test "chalk doesn't unpick by a key or a button, or move a stitch" {
  tab = open_back()
  sew(tab, ["F3 F6"])
  press_hole(tab, "F3")
  expect tab.is_visible("Unpick it")
  tab.press("c")
  expect not tab.is_visible("Unpick it")
  tab.press(each("delete", "backspace"))
  expect status(tab).starts_with("F3 to F6 is sewn")
  go_over(tab, ["F3 H4"])
  expect label_of(tab, "F3").contains("sewn to F6")
}

test "switching tools keeps hold of a bead, and chalk is offered every length in reach" {
  tab = open_back()
  press_hole(tab, "F1")
  tab.press("c")
  expect status(tab).starts_with("The chalk is at F1. Choose a ring up to 4 steps away")
  expect tab.attribute(css(".diamond"), "points") == "0,-4 4,0 0,4 -4,0"
  expect tab.count(css(".offered")) == 4
}

test "an early loop is refused as one though it's crossed out, and Start over is one move" {
  tab = open_back()
  sew(tab, ["A3 E3", "E3 E5"])
  chalk(tab, ["F3 F1"])
  sew(tab, ["F3 F1"])
  expect status(tab).ends_with("The loop in red has only 2 of the 17 visible stitches.")
  expect has_lines(tab, ".loop .in-front", ["3,0 4,2", "4,4 3,2"])
  tab.click("Start over")
  expect sewn_count(tab) == 0 and crossed_from(tab, "F3").is_empty()
  tab.click("Undo")
  expect sewn_count(tab) == 2 and crossed_from(tab, "F3") == ["F1"]
}

test "chalk on a solved cloth doesn't start the show again, or make New puzzle ask" {
  tab = open_back()
  sew(tab, answer)
  chalk(tab, ["F1 E3", "F1 C2"])
  if each(false, true) { tab.click("Undo") }
  wait(3s)
  expect is_back_up(tab)
  tab.click("New puzzle")
  expect tab.texts(css(".tally h2")) == ["Hatchling no. 2"] and crossed_from(tab, "F1").is_empty()
}

test "the cloth says which tool is in hand, and chalk trails no thread" {
  tab = open_back()
  click_hole(tab, "F3")
  point_to(tab, "F6")
  expect tab.texts(css(".in-hand")) == ["Needle in hand"] and tab.count(css(".trailing .gold")) == 1
  tab.press("c")
  expect tab.texts(css(".chalking .in-hand")) == ["Chalk in hand"]
  expect tab.count(css(".trailing .gold")) == 0 and tab.count(css(".chalk-stroke")) == 1
}
