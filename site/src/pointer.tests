import test_tabs { css, open_blank_tab }
import ./dragons { Dragon }
import ./playing {
  Device, click_hole, drag, is_back_up, label_of, open_back, open_saved, place_on_back, point_to,
  sewn_count, status, stroke, wait_for_cloth,
}
import ./weaver { weave }

with test_tabs

test "a drag sews a stitch, which uses up its bead and its ring" {
  tab = open_back()
  drag(tab, "B7", "A4")
  expect tab.attribute(css(".sewn .gold"), "transform") == "translate(7 6) rotate(-71.57)"
  expect tab.attribute(css(".sewn .arrowhead"), "transform") == "translate(8 3) rotate(108.43)"
  expect (tab.count(css("#hole-B7 .bead")), tab.count(css("#hole-B7 .ring"))) == (0, 1)
  expect (tab.count(css("#hole-A4 .bead")), tab.count(css("#hole-A4 .ring"))) == (1, 0)
  expect tab.texts(css(".tally p")) == ["Reach 4", "Sewn 1 of 17"]
  expect tab.count(css(`progress[value="1"][max="17"]`)) == 1
}

test "two clicks sew one too, and a click on the thread unpicks it" {
  tab = open_back()
  click_hole(tab, "F3")
  expect status(tab).starts_with("The needle is at F3. Choose a ring up to 4 steps away")
  click_hole(tab, "F6")
  expect label_of(tab, "F3") == "F3, sewn to F6, ring, front stitch to I2"
  stroke(tab, [(3.1, 3.5)])
  expect sewn_count(tab) == 0
}

test "a stitch can be moved, or picked up and unpicked" {
  tab = open_back()
  drag(tab, "F3", "F6")
  drag(tab, "F3", "H4")
  expect sewn_count(tab) == 1 and label_of(tab, "F3").contains("sewn to H4")
  click_hole(tab, "F3")
  tab.click("Unpick it")
  expect sewn_count(tab) == 0
}

test "letting go over bare cloth, or back at the same hole, changes nothing" {
  tab = open_back()
  drag(tab, "F3", "F6")
  drag(tab, "F3", "D6")
  click_hole(tab, "F3")
  click_hole(tab, "F3")
  expect sewn_count(tab) == 1 and label_of(tab, "F3").contains("sewn to F6")
  expect status(tab).starts_with("Join each bead")
}

test "a drag starts afresh, even while another end is held" {
  tab = open_back()
  click_hole(tab, "F3")
  drag(tab, "F6", "G9")
  expect sewn_count(tab) == 1 and label_of(tab, "F6").contains("sewn to G9")
}

test "the thread follows the pointer, and snaps to a hole that's near" {
  tab = open_back()
  point_to(tab, "F3")
  tab.pointer_down()
  tab.point_at(css(".back"), 3.3, 5.3)
  expect tab.attribute(css(".trailing .gold"), "transform") == "translate(3 2) rotate(90.00)"
  tab.pointer_up()
  expect tab.count(css(".trailing")) == 0 and sewn_count(tab) == 1
}

test "a finger sews, but not if it's interrupted or a second one joins it" {
  tab = open_blank_tab()
  tab.add_touch_screen()
  tab.visit("/")
  tab.tap("Flip to the back")
  wait_for_cloth()
  back = css(".back")

  tab.finger_down(back, 3.0, 2.0)
  tab.finger_move(back, 3.0, 5.0)
  tab.cancel_touch()
  expect sewn_count(tab) == 0 and status(tab).starts_with("Drag from")

  tab.finger_down(back, 3.0, 2.0)
  tab.finger_move(back, 3.0, 5.0)
  tab.finger_down(back, 6.0, 6.0, finger: 2)
  tab.finger_up()
  tab.finger_up(finger: 2)
  expect sewn_count(tab) == 0

  tab.finger_down(back, 3.0, 2.0)
  tab.finger_move(back, 3.0, 5.0)
  tab.finger_up()
  expect sewn_count(tab) == 1
}

test "flipping the cloth in the middle of a press calls the press off" {
  tab = open_back()
  drag(tab, "F3", "F6")
  tab.point_at(css(".back"), 3.0, 3.5)
  tab.pointer_down()
  tab.press("f")
  tab.pointer_up()
  expect sewn_count(tab) == 1 and not is_back_up(tab)
}

test "drags and taps finish every dragon, by a mouse on a desk or a finger on a phone" {
  set_time_limit(120s)
  (dragon, device) = (each(Dragon.all), each(Device.all))
  answer = weave(dragon, 1)

  // Each step takes a real browser, so this leaves just a quarter to sew. aim.tests has every hole.
  to_sew = answer.thread.links().filter(link => link.from % 4 == Int(device))
  saved = answer.thread.links().filter(link => not to_sew.has(link))
  tab = open_saved(dragon, saved, has_touch: device == :finger)
  if device == :finger { tab.resize(667, 375) }
  for at, link in to_sew {
    hidden = answer.puzzle.hidden(link)
    (from, to) = (place_on_back(dragon, hidden.start), place_on_back(dragon, hidden.end))
    if at % 2 == 0 {
      stroke(tab, [from, to], device: device)
    } else {
      stroke(tab, [from], device: device)
      stroke(tab, [to], device: device)
    }

    expect label_of(tab, hidden.start.name()).contains("sewn to {hidden.end.name()}")
  }

  expect tab.is_visible("{dragon.title}, solved")
}

test "a finger that wobbles still taps, and one that goes farther drags" {
  tab = open_saved(:hatchling, [], has_touch: true)
  stroke(tab, [(3.0, 2.0), (3.3, 2.2)], device: :finger)
  expect status(tab).starts_with("The needle is at F3.")

  // E3 is the next hole along, so this is the shortest drag there is.
  stroke(tab, [(3.2, 2.0), (3.8, 2.0)], device: :finger)
  expect label_of(tab, "F3").contains("sewn to E3")
}

test "a drag from bare cloth sews nothing, even while an end is held" {
  tab = open_back()
  click_hole(tab, "F3")
  drag(tab, "D6", "F6")
  expect sewn_count(tab) == 0 and status(tab).starts_with("Drag from")
}

test "the right button doesn't pick up the needle" {
  tab = open_back()
  tab.right_click(css("#hole-F3"))
  expect status(tab).starts_with("Drag from")
  tab.click(css("#hole-F3"))
  expect status(tab).starts_with("The needle is at F3.")
}

test "a finger that's left over from a pinch doesn't end another's press" {
  tab = open_saved(:hatchling, [], has_touch: true)
  back = css(".back")
  tab.finger_down(back, 6.0, 6.0)
  tab.finger_down(back, 7.0, 6.0, finger: 2)
  tab.finger_up(finger: 2)

  // This is on F3. If the first finger's release counted, it would be a tap there.
  tab.finger_down(back, 3.0, 2.0, finger: 3)
  tab.finger_up()
  expect status(tab).starts_with("Drag from")
  tab.finger_up(finger: 3)
  expect status(tab).starts_with("The needle is at F3.")
}
