import test_tabs { css, open_tab }
import ./dragons { Dragon }
import ./playing {
  expect_puzzle, open_back, open_saved, press_hole, sew, sewn_count, show_back, show_back_of,
  status,
}
import ./weaver { weave }

with test_tabs

test "changing dragons lets go of the needle" {
  tab = open_tab("/")
  tab.click("Firedrake")
  tab.click("Flip to the back")
  press_hole(tab, "G10")
  expect status(tab).starts_with("The needle is at G10. Choose a ring")
  tab.click("Hatchling")
  tab.click("Flip to the back")
  expect status(tab).starts_with("Drag from")
}

test "a hole that only starts a stitch has no bead, and one that only ends one has no ring" {
  tab = open_tab("/")
  tab.click("Sea Serpent")
  tab.click("Flip to the back")
  press_hole(tab, "A11")
  expect status(tab) == "No stitch ends at A11. Start from a gold bead."
  sew(tab, ["C11 E12"])
  expect status(tab) == "No stitch starts at E12. Take the thread to a ring."
}

test "a new puzzle asks first only if stitches would be lost" {
  tab = open_back()
  sew(tab, ["F1 F3"])
  tab.click("New puzzle")
  tab.click("Cancel")
  expect sewn_count(tab) == 1
  tab.click("New puzzle")
  tab.click("Leave it")
  expect sewn_count(tab) == 0 and tab.texts(css(".tally h2")) == ["Hatchling no. 2"]
  tab.click("New puzzle")
  expect tab.texts(css(".tally h2")) == ["Hatchling no. 3"]
}

test "a new puzzle skips a number just when it hides the thread that's being left" {
  (dragon, number, next) = each(
    (Dragon.hatchling, 72, 74),
    (Dragon.hatchling, 196, 198),
    (Dragon.serpent, 122, 124),
    (Dragon.hatchling, 1, 2),
    (Dragon.hatchling, 6, 7),
    (Dragon.hatchling, 71, 72),
  )
  links = weave(dragon, number).thread.links()
  sewn = each(0, 1, links.size)
  tab = open_saved(dragon, links[..sewn], number: number)
  tab.click("New puzzle")
  if sewn == 1 { tab.click("Leave it") }
  expect tab.texts(css(".tally h2")) == ["{dragon.title} no. {next}"]
}

test "a new puzzle is just its own dragon's, and has the same clues later" {
  set_time_limit(120s)
  tab = open_back()
  tab.click("New puzzle")
  expect_puzzle(tab, :hatchling, 2)
  show_back_of(tab, :elder)
  expect_puzzle(tab, :elder, 1)
  tab.click("New puzzle")
  expect_puzzle(tab, :elder, 2)
  show_back_of(tab, :hatchling)
  expect_puzzle(tab, :hatchling, 2)

  tab.reload()
  for dragon in [Dragon.hatchling, :elder] {
    show_back_of(tab, dragon)
    expect_puzzle(tab, dragon, 2)
  }
}

test "a solved dragon leads on to the next that sleeps, and the last to a new thread" {
  set_time_limit(120s)
  tab = open_saved(:wyvern, [])
  route = [Dragon.wyvern, :firedrake, :hatchling, :serpent, :elder]
  for at, sleeper in route {
    woven = weave(sleeper, 1)
    hidden = woven.thread.links().map(link => woven.puzzle.hidden(link))
    show_back(tab)
    sew(tab, hidden.map(it => "{it.start.name()} {it.end.name()}"))
    if route.get(at + 1) is some(next) { tab.click("Next: {next.title}") }
  }

  tab.click("Flip to the front")
  expect status(tab).ends_with("All five dragons are awake!")
  tab.click("Hide a new thread")
  tab.reload()
  expect tab.texts(css(".tally h2")) == ["Elder no. 2"] and sewn_count(tab) == 0
  expect tab.count(css(".tick")) == 5
}
