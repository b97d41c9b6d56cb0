import test_tabs { css, open_tab }
import ./dragons { Dragon }
import ./playing {
  expect_puzzle, is_back_up, label_of, open_back, open_saved, open_stored, press_hole, save_text,
  sew, sewn_count, show_back_of, status,
}
import ./weaver { weave }

with test_tabs

test "each dragon keeps its own stitches, even through a reload" {
  tab = open_back()
  sew(tab, ["F1 F3", "B7 A4"])
  tab.click("Sea Serpent")
  expect tab.count(css(".front .gold")) == 27 and not is_back_up(tab)
  tab.click("Flip to the back")
  sew(tab, ["L2 L6"])

  tab.reload()
  expect tab.texts(css(".tally h2")) == ["Sea Serpent no. 1"]
  expect tab.texts(css(".tally p")) == ["Reach 4", "Sewn 1 of 27"]
  tab.click("Hatchling")
  expect sewn_count(tab) == 2 and label_of(tab, "B7").contains("sewn to A4")
}

test "changing dragons lets go of the needle" {
  tab = open_tab("/")
  tab.click("Firedrake")
  tab.click("Flip to the back")
  press_hole(tab, "G10")
  expect status(tab).starts_with("The needle is at G10. Choose a ring")
  tab.click("Hatchling")
  tab.click("Flip to the back")
  expect status(tab).starts_with("Drag from")
}

test "a hole that only starts a stitch has no bead, and one that only ends one has no ring" {
  tab = open_tab("/")
  tab.click("Sea Serpent")
  tab.click("Flip to the back")
  press_hole(tab, "A11")
  expect status(tab) == "No stitch ends at A11. Start from a gold bead."
  sew(tab, ["C11 E12"])
  expect status(tab) == "No stitch starts at E12. Take the thread to a ring."
}

test "a new puzzle asks first only if stitches would be lost" {
  tab = open_back()
  sew(tab, ["F1 F3"])
  tab.click("New puzzle")
  tab.click("Cancel")
  expect sewn_count(tab) == 1
  tab.click("New puzzle")
  tab.click("Leave it")
  expect sewn_count(tab) == 0 and tab.texts(css(".tally h2")) == ["Hatchling no. 2"]
  tab.click("New puzzle")
  expect tab.texts(css(".tally h2")) == ["Hatchling no. 3"]
}

test "a new puzzle skips a number just when it hides the thread that's being left" {
  (dragon, number, next) = each(
    (Dragon.hatchling, 72, 74),
    (Dragon.hatchling, 196, 198),
    (Dragon.serpent, 122, 124),
    (Dragon.hatchling, 1, 2),
    (Dragon.hatchling, 6, 7),
    (Dragon.hatchling, 71, 72),
  )
  links = weave(dragon, number).thread.links()
  sewn = each(0, 1, links.size)
  tab = open_saved(dragon, links[..sewn], number: number)
  tab.click("New puzzle")
  if sewn == 1 { tab.click("Leave it") }
  expect tab.texts(css(".tally h2")) == ["{dragon.title} no. {next}"]
}

test "a new puzzle is just its own dragon's, and has the same clues later" {
  set_time_limit(120s)
  tab = open_back()
  tab.click("New puzzle")
  expect_puzzle(tab, :hatchling, 2)
  show_back_of(tab, :elder)
  expect_puzzle(tab, :elder, 1)
  tab.click("New puzzle")
  expect_puzzle(tab, :elder, 2)
  show_back_of(tab, :hatchling)
  expect_puzzle(tab, :hatchling, 2)

  tab.reload()
  for dragon in [Dragon.hatchling, :elder] {
    show_back_of(tab, dragon)
    expect_puzzle(tab, dragon, 2)
  }
}

test "two tabs sew the same cloth without losing each other's stitches" {
  (first, second) = (open_back(), open_back())
  sew(first, ["F1 F3"])
  press_hole(first, "I5")
  sew(second, ["B7 A4"])
  expect status(first).starts_with("Join each bead")
  sew(first, ["I5 I2"])
  expect sewn_count(first) == 3 and sewn_count(second) == 3
}

test "saved stitches that break the rules are dropped" {
  work = `{"links":[{"from":1,"to":5},{"from":99,"to":0},{"from":2,"to":2},{"from":0,"to":11}]}`
  tab = open_stored(save_text([(:hatchling, work)]), chosen: "griffin")
  expect sewn_count(tab) == 1 and label_of(tab, "F1").contains("sewn to F3")
}

test "sewing goes on when nothing can be saved" {
  tab = open_back()
  tab.set_storage_full(true)
  sew(tab, ["F1 F3", "B7 A4"])
  expect sewn_count(tab) == 2
}
