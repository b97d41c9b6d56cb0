// What one tab saves and opens, and what it does when it can't. two_tabs.tests has the rest.
import test_tabs { css }
import ./playing {
  chalk, crossed_from, go_over, is_back_up, label_of, open_back, open_stored, open_unsaved,
  save_text, sew, sew_by_hints, sewn_count, show_back, shown_crosses, shows_unsaved, status,
}

with test_tabs

test "each dragon keeps its own stitches, even through a reload" {
  tab = open_back()
  sew(tab, ["F1 F3", "B7 A4"])
  tab.click("Sea Serpent")
  expect tab.count(css(".front .gold")) == 27 and not is_back_up(tab)
  tab.click("Flip to the back")
  sew(tab, ["L2 L6"])

  tab.reload()
  expect tab.texts(css(".tally h2")) == ["Sea Serpent no. 1"]
  expect tab.texts(css(".tally p")) == ["Reach 4", "Sewn 1 of 27"]
  tab.click("Hatchling")
  expect sewn_count(tab) == 2 and label_of(tab, "B7").contains("sewn to A4")
}

test "the page writes just this text, so that its saves keep their format" {
  tab = open_back()
  sew(tab, ["F1 F3"])
  chalk(tab, ["F1 E3"])
  tab.click("Elder")
  expect tab.stored(:local, "progress")
    == `{"works":{"hatchling":{"number":1,"links":[{"from":1,"to":5}],"crosses":[{"from":1,"to":3}],"was_ever_solved":false}}}`
  expect tab.stored(:local, "dragon") == `"elder"`
}

// The beads whose crosses these tests read back.
const beads: List<Text> = ["A3", "C2", "F1"]

test "a save from before there was chalk opens whole, with none" {
  work = `{"number":2,"links":[{"from":1,"to":5},{"from":7,"to":6}],"was_ever_solved":true}`
  tab = open_stored(save_text([(:hatchling, work)]))
  expect tab.texts(css(".tally h2")) == ["Hatchling no. 2"] and tab.is_visible("Hatchling, solved")
  show_back(tab)
  expect sewn_count(tab) == 2 and shown_crosses(tab, beads).is_empty()
}

test "a saved cross on a sewn stitch is dropped, and unpicking doesn't bring it back" {
  work = `{"links":[{"from":1,"to":5}],"crosses":[{"from":1,"to":5},{"from":1,"to":3}]}`
  tab = open_stored(save_text([(:hatchling, work)]))
  show_back(tab)
  expect label_of(tab, "F1").contains("sewn to F3") and shown_crosses(tab, beads) == ["F1 E3"]
  tab.press_in(css("#hole-F1"), "delete")
  expect sewn_count(tab) == 0 and shown_crosses(tab, beads) == ["F1 E3"]
}

test "saved stitches that break the rules are dropped" {
  work = `{"links":[{"from":1,"to":5},{"from":99,"to":0},{"from":2,"to":2},{"from":0,"to":11}]}`
  tab = open_stored(save_text([(:hatchling, work)]), chosen: "griffin")
  expect sewn_count(tab) == 1 and label_of(tab, "F1").contains("sewn to F3")
}

test "a save that can't be read gives a fresh cloth, and is put aside" {
  damaged = each(`{"works":{"hatch`, `{"works":{"hatchling":{"number":0}}}`)
  tab = open_stored(damaged)
  show_back(tab)
  sew(tab, ["F1 F3"])
  expect tab.texts(css(".tally h2")) == ["Hatchling no. 1"] and sewn_count(tab) == 1
  expect tab.stored(:local, "progress.unread") == damaged
}

test "a save that's damaged behind the page's back is put aside before it's replaced" {
  tab = if each(false, true) { open_unsaved() } else { open_back() }
  tab.set_storage_full(false)
  tab.store(:local, "progress", `{"works":{"hatch`, is_heard: each(false, true))
  sew(tab, ["I5 I2"])
  expect tab.stored(:local, "progress.unread") == `{"works":{"hatch` and not shows_unsaved(tab)
}

test "sewing goes on when nothing can be saved" {
  tab = open_back()
  tab.set_storage_full(true)
  sew(tab, ["F1 F3", "B7 A4"])
  expect sewn_count(tab) == 2
}

test "unsaved work is still shown as that once the notice is dismissed" {
  tab = open_unsaved()
  tab.click("Dismiss")
  expect shows_unsaved(tab)
}

test "a last ring that can't be saved is still sewn, and undoing it leaves nothing unsaved" {
  tab = open_back()
  sew(tab, ["F1 F3"])
  tab.set_storage_full(true)
  tab.press("c")
  go_over(tab, ["D9 G9"])
  expect status(tab) == "D9 to B7 is sewn, since it was the only one left for that bead."
  expect sewn_count(tab) == 2
  expect tab.texts(css(".warnings p")) == ["Moves not saved: storage was full or blocked."]
  tab.click("Undo")
  expect label_of(tab, "D9").starts_with("D9, bead,") and crossed_from(tab, "D9").is_empty()
  expect tab.count(css(".warnings p")) == 0
}

test "Chalk them that can't be saved still crosses out, and keeps its place in Show why" {
  tab = open_back()
  sew(tab, ["I2 F1"])
  tab.set_storage_full(true)
  for button in ["Hint", "Show why", "Show why", "Chalk them"] { tab.click(button) }
  expect crossed_from(tab, "F1") == ["C2", "E3", "I2"] and shows_unsaved(tab)
  expect status(tab)
    == "The bead at F1 has only one ring that it can go to. F1 to E3 is 3 steps, where the bead says 2. (2 of 3)"
}

test "the dragon that was chosen while storage was full is saved with the next move" {
  tab = open_unsaved()
  tab.click("Wyvern")
  tab.set_storage_full(false)
  sew_by_hints(tab, 1)
  expect not tab.screen().contains("saved")
  tab.reload()
  expect tab.texts(css(".tally h2")) == ["Wyvern no. 1"]
}

test "unsaved work and its Undo outlast making room by clearing all of the storage" {
  tab = open_unsaved()
  tab.set_storage_full(false)
  tab.store(:local, "progress", none, is_heard: each(false, true))
  sew(tab, ["I5 I2"])
  tab.press("ctrl+z")
  tab.press("ctrl+z")
  expect not shows_unsaved(tab)
  tab.reload()
  expect sewn_count(tab) == 1
}

test "the warning is in view however far a phone has scrolled, and moves nothing" {
  tab = open_back()
  tab.resize(320, 568)
  sew(tab, ["F1 F3"])
  tab.click("Undo")
  boxes = tab.bounding_boxes(css(".hoop, .side button"))
  tab.set_storage_full(true)
  tab.click("Redo")
  expect tab.bounding_boxes(css(".hoop, .side button")) == boxes
  expect tab.bounding_box(css("header")).y < 0.0 and tab.bounding_box(css(".unsaved")).y == 0.0
}
