import json
import random
import test_tabs { BrowserTab, css }
import ./dragons { Dragon }
import ./playing {
  chalk, crossed_from, go_over, label_of, open_back, save_from_other_tab, sew, sew_by_hints,
  sewn_count, show_back_of, status,
}
import ./progress { Progress }
import ./thread { Link }
import ./weaver { weave }

with test_tabs

fn shows_unsaved(tab: BrowserTab) -> Bool { tab.is_visible(css(".unsaved")) }

// Sews one stitch that's saved and one that isn't, and leaves the storage full.
fn open_unsaved() -> BrowserTab {
  tab = open_back()
  sew(tab, ["F1 F3"])
  tab.set_storage_full(true)
  sew(tab, ["B7 A4"])
  tab
}

test "unsaved work is still shown as that once the notice is dismissed" {
  tab = open_unsaved()
  tab.click("Dismiss")
  expect shows_unsaved(tab)
}

test "a last ring that can't be saved is still sewn, and undoing it leaves nothing unsaved" {
  tab = open_back()
  sew(tab, ["F1 F3"])
  tab.set_storage_full(true)
  tab.press("c")
  go_over(tab, ["D9 G9"])
  expect status(tab) == "D9 to B7 is sewn, since it was the only one left for that bead."
  expect sewn_count(tab) == 2
  expect tab.texts(css(".warnings p")) == ["Moves not saved: storage was full or blocked."]
  tab.click("Undo")
  expect label_of(tab, "D9").starts_with("D9, bead,") and crossed_from(tab, "D9").is_empty()
  expect tab.count(css(".warnings p")) == 0
}

test "Chalk them that can't be saved still crosses out, and keeps its place in Show why" {
  tab = open_back()
  sew(tab, ["I2 F1"])
  tab.set_storage_full(true)
  for button in ["Hint", "Show why", "Show why", "Chalk them"] { tab.click(button) }
  expect crossed_from(tab, "F1") == ["C2", "E3", "I2"] and shows_unsaved(tab)
  expect status(tab)
    == "The bead at F1 has only one ring that it can go to. F1 to E3 is 3 steps, where the bead says 2. (2 of 3)"
}

test "the bar about lost moves stays until the next move that's made, on any dragon" {
  tab = open_unsaved()
  tab.click("Dismiss")
  tab.set_storage_full(false)
  sew(open_back(), ["I5 I2"])
  expect label_of(tab, "F1").contains("sewn to F3") and label_of(tab, "I5").contains("sewn to I2")
  expect sewn_count(tab) == 2 and tab.is_disabled("Undo")

  told = "Another tab changed the Hatchling, so your unsaved moves on it are lost."
  expect tab.texts(css(".warnings p")) == [told]
  sew(tab, ["F3 G7"])
  expect status(tab).starts_with("G7 is 5 steps away") and tab.texts(css(".warnings p")) == [told]
  tab.click("Elder")
  expect tab.texts(css(".warnings p")) == [told]
  sew_by_hints(tab, 1)
  expect tab.count(css(".warnings p")) == 0
}

test "the page writes just this text, so that its saves keep their format" {
  tab = open_back()
  sew(tab, ["F1 F3"])
  chalk(tab, ["F1 E3"])
  tab.click("Elder")
  expect tab.stored(:local, "progress")
    == `{"works":{"hatchling":{"number":1,"links":[{"from":1,"to":5}],"crosses":[{"from":1,"to":3}],"was_ever_solved":false}}}`
  expect tab.stored(:local, "dragon") == `"elder"`
}

test "once there's room, a move saves what wasn't saved, and keeps another tab's work" {
  set_time_limit(120s)
  tab = open_unsaved()
  tab.click("Dismiss")
  tab.set_storage_full(false)
  other = open_back()
  other.click("Elder")
  sew_by_hints(other, 1)
  other.close()

  sew_by_hints(tab, 15)
  tab.click("Wyvern")
  sew_by_hints(tab, 3)
  expect not shows_unsaved(tab) and not tab.screen().contains("saved")
  tab.reload()
  for (title, count) in [("Hatchling", 17), ("Wyvern", 3), ("Elder", 1)] {
    tab.click(css(".shelf button", showing: title))
    expect sewn_count(tab) == count
  }
}

test "the dragon that was chosen while storage was full is saved with the next move" {
  tab = open_unsaved()
  tab.click("Wyvern")
  tab.set_storage_full(false)
  sew_by_hints(tab, 1)
  expect not tab.screen().contains("saved")
  tab.reload()
  expect tab.texts(css(".tally h2")) == ["Wyvern no. 1"]
}

test "unsaved work isn't saved over another tab's, even unheard, and the player is told" {
  tab = open_unsaved()
  tab.set_storage_full(false)
  is_elsewhere = each(false, true)
  if is_elsewhere { show_back_of(tab, :serpent) }
  save_from_other_tab(tab, :hatchling, `{"number":3}`)
  sew(tab, ["C2 F1"])
  expect tab.texts(css(".warnings p"))
    == ["Another tab changed the Hatchling, so your unsaved moves on it are lost."]
  expect sewn_count(tab) == (if is_elsewhere { 1 } else { 0 })
  tab.reload()
  tab.click("Hatchling")
  expect tab.texts(css(".tally h2")) == ["Hatchling no. 3"] and sewn_count(tab) == 0
}

test "unsaved work and its Undo outlast making room by clearing all of the storage" {
  tab = open_unsaved()
  tab.set_storage_full(false)
  tab.store(:local, "progress", none, is_heard: each(false, true))
  sew(tab, ["I5 I2"])
  tab.press("ctrl+z")
  tab.press("ctrl+z")
  expect not shows_unsaved(tab)
  tab.reload()
  expect sewn_count(tab) == 1
}

test "a save that's damaged behind the page's back is put aside before it's replaced" {
  tab = if each(false, true) { open_unsaved() } else { open_back() }
  tab.set_storage_full(false)
  tab.store(:local, "progress", `{"works":{"hatch`, is_heard: each(false, true))
  sew(tab, ["I5 I2"])
  expect tab.stored(:local, "progress.unread") == `{"works":{"hatch` and not shows_unsaved(tab)
}

test "the warning is in view however far a phone has scrolled, and moves nothing" {
  tab = open_back()
  tab.resize(320, 568)
  sew(tab, ["F1 F3"])
  tab.click("Undo")
  boxes = tab.bounding_boxes(css(".hoop, .side button"))
  tab.set_storage_full(true)
  tab.click("Redo")
  expect tab.bounding_boxes(css(".hoop, .side button")) == boxes
  expect tab.bounding_box(css("header")).y < 0.0 and tab.bounding_box(css(".unsaved")).y == 0.0
}

type Step = sew | other_dragon | fill_or_free | dismiss | reload

const steps: List<Step> = Step.all + [Step.sew, :sew, :sew, :sew, :other_dragon, :fill_or_free]
const played = [Dragon.serpent, :elder]

// What one tab should have of each of those dragons. Its stitches are in order of their beads.
data Visit {
  current: Int = 0,
  cloths: List<List<Link>> = [[], []],
  has_lost: List<Bool> = [false, false],
}

test "with two tabs and storage that comes and goes, each move is saved or shown not to be" {
  set_time_limit(120s)
  answers = played.map(it => weave(it, 1))
  tabs = [open_back(), open_back()]
  for tab in tabs { show_back_of(tab, played[0]) }

  var rng = random.new(each(1..=4))
  var stored: List<List<Link>> = [[], []], visits = [Visit {}, Visit {}], is_full = false
  for _ in 0..45 {
    at = rng.below(2)
    (tab, current) = (tabs[at], visits[at].current)
    match steps[rng.below(steps.size)] {
      :sew => {
        // The tabs work from opposite ends, so that they make different moves.
        unsewn =
          answers[current].thread.links().filter(it => not visits[at].cloths[current].has(it))
        link = unsewn[at * (unsewn.size - 1)]
        hidden = answers[current].puzzle.hidden(link)
        sew(tab, ["{hidden.start.name()} {hidden.end.name()}"])
        visits[at].cloths[current] = (visits[at].cloths[current] + [link]).sorted_by(it => it.from)
        visits[at].has_lost = [false, false]
        for which in 0..2 {
          if is_full or visits[at].cloths[which] == stored[which] { continue }
          if visits[1 - at].cloths[which] != stored[which] { visits[1 - at].has_lost[which] = true }
          stored[which] = visits[at].cloths[which]
          visits[1 - at].cloths[which] = stored[which]
        }
      }
      :other_dragon => {
        visits[at].current = 1 - current
        show_back_of(tab, played[1 - current])
      }
      :fill_or_free => {
        is_full = not is_full
        for it in tabs { it.set_storage_full(is_full) }
      }
      :dismiss => if tab.is_visible("Dismiss") { tab.click("Dismiss") }
      :reload => {
        tab.reload()
        show_back_of(tab, played[current])
        visits[at] = Visit { current, cloths: stored }
      }
    }

    progress = json.decode<Progress>(tabs[0].stored(:local, "progress") else "\{}")
    expect played.map(it => progress.work_on(it).links) == stored
    for which, visit in visits {
      expect sewn_count(tabs[which]) == visit.cloths[visit.current].size
      expect shows_unsaved(tabs[which]) == (visit.cloths != stored)
      told = tabs[which].texts(css(".lost")).join(" ")
      expect played.map(it => told.contains(it.title)) == visit.has_lost
    }
  }
}
