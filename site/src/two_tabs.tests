// Two tabs that share one browser's storage. saves.tests has what one tab saves by itself.
import json
import random
import test_tabs { css, wait }
import ./dragons { Dragon }
import ./playing {
  answer, chalk, crossed_from, go_over, is_back_up, label_of, open_back, open_solved, open_unsaved,
  press_hole, save_from_other_tab, sew, sew_by_hints, sewn_count, show_back_of, shows_unsaved,
  status,
}
import ./progress { Progress }
import ./thread { Link }
import ./weaver { weave }

with test_tabs

test "two tabs sew the same cloth without losing each other's stitches" {
  (first, second) = (open_back(), open_back())
  sew(first, ["F1 F3"])
  press_hole(first, "I5")
  sew(second, ["B7 A4"])
  expect status(first).starts_with("Join each bead")
  sew(first, ["I5 I2"])
  expect sewn_count(first) == 3 and sewn_count(second) == 3
}

test "another tab shows a cross, and asks before a new puzzle clears it" {
  (first, second) = (open_back(), open_back())
  chalk(first, ["C2 F1"])
  expect crossed_from(second, "C2") == ["F1"]
  second.click("New puzzle")
  second.click("Leave it")
  for tab in [first, second] {
    expect tab.texts(css(".tally h2")) == ["Hatchling no. 2"] and crossed_from(tab, "C2").is_empty()
  }
}

test "Undo doesn't reach into another tab's work" {
  tab = open_back()
  sew(tab, ["F1 F3"])
  sew(open_back(), ["B7 A4"])
  expect tab.is_disabled("Undo")
}

test "unpicking a stitch in another tab calls the show off" {
  other = open_back()
  tab = open_solved()
  other.press_in(css("#hole-F1"), "delete")
  wait(20s)
  expect is_back_up(tab) and sewn_count(tab) == 16
}

test "what another tab does to another dragon changes nothing that this one shows" {
  set_time_limit(120s)
  (tab, other) = (open_back(), open_back())
  other.click("Sea Serpent")
  other.click("Flip to the back")

  // The dragon in this tab may have been left and come back to.
  sew(tab, answer[..1])
  if each(false, true) {
    tab.click("Elder")
    tab.click("Hatchling")
    tab.click("Flip to the back")
  }

  match each("needle", "hint", "redo", "replay") {
    "needle" => press_hole(tab, "F1")
    "hint" => tab.click("Hint")
    "redo" => {
      sew(tab, ["F1 F3", "B7 A4"])
      tab.click("Undo")
    }
    else => {
      sew(tab, answer[1..])
      tab.type("Follow the thread", "5")
    }
  }

  before = tab.screen()
  other.click("New puzzle")
  expect tab.screen() == before
  sew(other, ["L2 L6"])
  expect tab.screen() == before and sewn_count(other) == 1
}

test "starting over can still be undone after another tab has sewn on another dragon" {
  (tab, other) = (open_back(), open_back())
  sew(tab, ["F1 F3", "B7 A4"])
  tab.click("Start over")
  other.click("Sea Serpent")
  other.click("Flip to the back")
  sew(other, ["L2 L6"])
  tab.press("ctrl+z")
  expect sewn_count(tab) == 2
}

test "a save keeps what another tab has just sewn on another dragon, even unheard" {
  tab = open_back()
  work = `{"number":3,"links":[{"from":1,"to":3}]}`
  save_from_other_tab(tab, :serpent, work)
  sew(tab, ["F1 F3"])
  tab.reload()
  expect label_of(tab, "F1").contains("sewn to F3")
  tab.click("Sea Serpent")
  expect tab.texts(css(".tally h2")) == ["Sea Serpent no. 3"] and sewn_count(tab) == 1
}

test "a save that takes in another dragon's work, unheard until then, can still be undone" {
  tab = open_back()
  save_from_other_tab(tab, :serpent, `{"number":3}`)
  sew(tab, ["F1 F3"])
  tab.press("ctrl+z")
  expect sewn_count(tab) == 0 and not tab.is_disabled("Redo")
}

test "a tab that missed another's saves doesn't put its own older puzzle back" {
  tab = open_back()
  work = `{"number":3,"links":[{"from":1,"to":5}],"was_ever_solved":true}`
  save_from_other_tab(tab, :hatchling, work)
  sew(tab, ["B7 A4"])
  tab.reload()
  expect tab.texts(css(".tally h2")) == ["Hatchling no. 3"] and tab.is_visible("Hatchling, solved")
  expect sewn_count(tab) == 1 and label_of(tab, "F1").contains("sewn to F3")
}

test "a yes to leaving one puzzle doesn't throw away the next, which another tab has begun" {
  (first, second) = (open_back(), open_back())
  sew(first, ["F1 F3"])
  first.click("New puzzle")
  second.click("New puzzle")
  second.click("Leave it")
  sew(second, ["F1 F3", "B7 A4"])
  first.click("Leave it")
  expect second.texts(css(".tally h2")) == ["Hatchling no. 2"] and sewn_count(second) == 2
}

type Move = sew | chalk | unpick | undo | redo | start_over | new_puzzle

// What another tab might have made of a hatchling that had F1 sewn to F3 and I5 to I2.
const other_tabs_work: List<Text> = [
  `{"number":1,"links":[{"from":1,"to":5},{"from":7,"to":6},{"from":11,"to":13}]}`,
  `{"number":1,"links":[{"from":1,"to":5},{"from":7,"to":6}],"was_ever_solved":true}`,
  `{"number":1,"links":[{"from":1,"to":5},{"from":7,"to":6}],"crosses":[{"from":0,"to":2}]}`,
  `{"number":2,"links":[{"from":1,"to":5},{"from":7,"to":6}]}`,
]

test "no move of any kind is saved over work that the player hasn't seen" {
  set_time_limit(120s)
  tab = open_back()
  sew(tab, ["F1 F3", "I5 I2", "B7 A4"])
  tab.click("Undo")
  move = each(Move.all)
  if move == :new_puzzle { tab.click("New puzzle") }

  // A save that's heard is only hidden from a player who has a question in front of the cloth.
  is_heard = move == :new_puzzle and each(false, true)
  save_from_other_tab(tab, :hatchling, each(other_tabs_work), is_heard: is_heard)
  before = json.decode<Progress>(tab.stored(:local, "progress") else "")
  match move {
    :sew => sew(tab, ["G7 I7"])
    :chalk => {
      tab.press("c")
      go_over(tab, ["G7 I7"])
    }
    :unpick => tab.press_in(css("#hole-F1"), "delete")
    :undo => tab.click("Undo")
    :redo => tab.click("Redo")
    :start_over => tab.click("Start over")
    :new_puzzle => tab.click("Leave it")
  }

  expect json.decode<Progress>(tab.stored(:local, "progress") else "") == before

  // The tab catches up and says so, and the next move is saved.
  theirs = before.work_on(:hatchling)
  expect tab.texts(css(".tally h2")) == ["Hatchling no. {theirs.number}"]
  expect sewn_count(tab) == theirs.links.size and tab.is_disabled("Undo")
  expect status(tab).starts_with("Another tab has changed this puzzle")
  if move == :chalk { tab.press("c") }
  sew(tab, ["G7 I7"])
  tab.reload()
  expect sewn_count(tab) == theirs.links.size + 1
}

test "a last ring isn't sewn over another tab's work, or said to be" {
  tab = open_back()
  tab.click("Chalk")
  save_from_other_tab(tab, :hatchling, `{"number":2}`)
  go_over(tab, ["D9 G9"])
  expect status(tab).starts_with("Another tab has changed this puzzle")
  expect sewn_count(tab) == 0 and crossed_from(tab, "D9").is_empty() and tab.is_disabled("Undo")
}

test "Chalk them isn't saved over another tab's work, and doesn't bring back a stale hint" {
  tab = open_back()
  tab.click("Hint")
  save_from_other_tab(tab, :hatchling, `{"number":2}`)
  tab.click("Chalk them")
  expect status(tab).starts_with("Another tab has changed this puzzle")
  expect tab.count(css(".back .chalk-mark, .hinted")) == 0 and tab.is_disabled("Undo")
}

test "once there's room, a move saves what wasn't saved, and keeps another tab's work" {
  set_time_limit(120s)
  tab = open_unsaved()
  tab.click("Dismiss")
  tab.set_storage_full(false)
  other = open_back()
  other.click("Elder")
  sew_by_hints(other, 1)
  other.close()

  sew_by_hints(tab, 15)
  tab.click("Wyvern")
  sew_by_hints(tab, 3)
  expect not shows_unsaved(tab) and not tab.screen().contains("saved")
  tab.reload()
  for (title, count) in [("Hatchling", 17), ("Wyvern", 3), ("Elder", 1)] {
    tab.click(css(".shelf button", showing: title))
    expect sewn_count(tab) == count
  }
}

test "unsaved work isn't saved over another tab's, even unheard, and the player is told" {
  tab = open_unsaved()
  tab.set_storage_full(false)
  is_elsewhere = each(false, true)
  if is_elsewhere { show_back_of(tab, :serpent) }
  save_from_other_tab(tab, :hatchling, `{"number":3}`)
  sew(tab, ["C2 F1"])
  expect tab.texts(css(".warnings p"))
    == ["Another tab changed the Hatchling, so your unsaved moves on it are lost."]
  expect sewn_count(tab) == (if is_elsewhere { 1 } else { 0 })
  tab.reload()
  tab.click("Hatchling")
  expect tab.texts(css(".tally h2")) == ["Hatchling no. 3"] and sewn_count(tab) == 0
}

test "the bar about lost moves stays until the next move that's made, on any dragon" {
  tab = open_unsaved()
  tab.click("Dismiss")
  tab.set_storage_full(false)
  sew(open_back(), ["I5 I2"])
  expect label_of(tab, "F1").contains("sewn to F3") and label_of(tab, "I5").contains("sewn to I2")
  expect sewn_count(tab) == 2 and tab.is_disabled("Undo")

  told = "Another tab changed the Hatchling, so your unsaved moves on it are lost."
  expect tab.texts(css(".warnings p")) == [told]
  sew(tab, ["F3 G7"])
  expect status(tab).starts_with("G7 is 5 steps away") and tab.texts(css(".warnings p")) == [told]
  tab.click("Elder")
  expect tab.texts(css(".warnings p")) == [told]
  sew_by_hints(tab, 1)
  expect tab.count(css(".warnings p")) == 0
}

type Step = sew | other_dragon | fill_or_free | dismiss | reload

const steps: List<Step> = Step.all + [Step.sew, :sew, :sew, :sew, :other_dragon, :fill_or_free]
const played = [Dragon.serpent, :elder]

// What one tab should have of each of those dragons. Its stitches are in order of their beads.
data Visit {
  current: Int = 0,
  cloths: List<List<Link>> = [[], []],
  has_lost: List<Bool> = [false, false],
}

test "with two tabs and storage that comes and goes, each move is saved or shown not to be" {
  set_time_limit(120s)
  answers = played.map(it => weave(it, 1))
  tabs = [open_back(), open_back()]
  for tab in tabs { show_back_of(tab, played[0]) }

  var rng = random.new(each(1..=4))
  var stored: List<List<Link>> = [[], []], visits = [Visit {}, Visit {}], is_full = false
  for _ in 0..45 {
    at = rng.below(2)
    (tab, current) = (tabs[at], visits[at].current)
    match steps[rng.below(steps.size)] {
      :sew => {
        // The tabs work from opposite ends, so that they make different moves.
        unsewn =
          answers[current].thread.links().filter(it => not visits[at].cloths[current].has(it))
        link = unsewn[at * (unsewn.size - 1)]
        hidden = answers[current].puzzle.hidden(link)
        sew(tab, ["{hidden.start.name()} {hidden.end.name()}"])
        visits[at].cloths[current] = (visits[at].cloths[current] + [link]).sorted_by(it => it.from)
        visits[at].has_lost = [false, false]
        for which in 0..2 {
          if is_full or visits[at].cloths[which] == stored[which] { continue }
          if visits[1 - at].cloths[which] != stored[which] { visits[1 - at].has_lost[which] = true }
          stored[which] = visits[at].cloths[which]
          visits[1 - at].cloths[which] = stored[which]
        }
      }
      :other_dragon => {
        visits[at].current = 1 - current
        show_back_of(tab, played[1 - current])
      }
      :fill_or_free => {
        is_full = not is_full
        for it in tabs { it.set_storage_full(is_full) }
      }
      :dismiss => if tab.is_visible("Dismiss") { tab.click("Dismiss") }
      :reload => {
        tab.reload()
        show_back_of(tab, played[current])
        visits[at] = Visit { current, cloths: stored }
      }
    }

    progress = json.decode<Progress>(tabs[0].stored(:local, "progress") else "\{}")
    expect played.map(it => progress.work_on(it).links) == stored
    for which, visit in visits {
      expect sewn_count(tabs[which]) == visit.cloths[visit.current].size
      expect shows_unsaved(tabs[which]) == (visit.cloths != stored)
      told = tabs[which].texts(css(".lost")).join(" ")
      expect played.map(it => told.contains(it.title)) == visit.has_lost
    }
  }
}
