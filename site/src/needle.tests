import test_tabs { open_tab }
import ./playing { drag, open_back, press_hole, sew, sewn_count, status }

with test_tabs

test "a stitch that's too long, or goes to a ring that's taken, is refused with the reason" {
  tab = open_back()
  drag(tab, "F3", "G7")
  expect status(tab) == "G7 is 5 steps away, and the reach is only 4."
  drag(tab, "F3", "F6")
  drag(tab, "G7", "F6")
  expect status(tab) == "Another thread already comes up at F6. Unpick that one first."
  expect sewn_count(tab) == 1
}

test "a hole that only starts a stitch has no bead, and one that only ends one has no ring" {
  tab = open_tab("/")
  tab.click("Sea Serpent")
  tab.click("Flip to the back")
  press_hole(tab, "A11")
  expect status(tab) == "No stitch ends at A11. Start from a gold bead."
  sew(tab, ["C11 E12"])
  expect status(tab) == "No stitch starts at E12. Take the thread to a ring."
}

test "flipping the cloth puts the needle down" {
  tab = open_back()
  press_hole(tab, "F1")
  tab.click("Flip to the front")
  tab.click("Flip to the back")
  press_hole(tab, "F3")
  expect sewn_count(tab) == 0 and status(tab).starts_with("The needle is at F3.")
}

test "changing dragons lets go of the needle" {
  tab = open_tab("/")
  tab.click("Firedrake")
  tab.click("Flip to the back")
  press_hole(tab, "G10")
  expect status(tab).starts_with("The needle is at G10. Choose a ring")
  tab.click("Hatchling")
  tab.click("Flip to the back")
  expect status(tab).starts_with("Drag from")
}
