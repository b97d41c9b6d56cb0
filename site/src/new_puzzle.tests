// New puzzle: when it asks first, and which puzzle it goes to.
import test_tabs { css }
import ./dragons { Dragon }
import ./playing { expect_puzzle, open_back, open_saved, sew, sewn_count, show_back_of }
import ./weaver { weave }

with test_tabs

test "a new puzzle asks first only if stitches would be lost" {
  tab = open_back()
  sew(tab, ["F1 F3"])
  tab.click("New puzzle")
  tab.click("Cancel")
  expect sewn_count(tab) == 1
  tab.click("New puzzle")
  tab.click("Leave it")
  expect sewn_count(tab) == 0 and tab.texts(css(".tally h2")) == ["Hatchling no. 2"]
  tab.click("New puzzle")
  expect tab.texts(css(".tally h2")) == ["Hatchling no. 3"]
}

test "a new puzzle skips a number just when it hides the thread that's being left" {
  (dragon, number, next) = each(
    (Dragon.hatchling, 72, 74),
    (Dragon.hatchling, 196, 198),
    (Dragon.serpent, 122, 124),
    (Dragon.hatchling, 1, 2),
    (Dragon.hatchling, 6, 7),
    (Dragon.hatchling, 71, 72),
  )
  links = weave(dragon, number).thread.links()
  sewn = each(0, 1, links.size)
  tab = open_saved(dragon, links[..sewn], number: number)
  tab.click("New puzzle")
  if sewn == 1 { tab.click("Leave it") }
  expect tab.texts(css(".tally h2")) == ["{dragon.title} no. {next}"]
}

test "a new puzzle is just its own dragon's, and has the same clues later" {
  set_time_limit(120s)
  tab = open_back()
  tab.click("New puzzle")
  expect_puzzle(tab, :hatchling, 2)
  show_back_of(tab, :elder)
  expect_puzzle(tab, :elder, 1)
  tab.click("New puzzle")
  expect_puzzle(tab, :elder, 2)
  show_back_of(tab, :hatchling)
  expect_puzzle(tab, :hatchling, 2)

  tab.reload()
  for dragon in [Dragon.hatchling, :elder] {
    show_back_of(tab, dragon)
    expect_puzzle(tab, dragon, 2)
  }
}
