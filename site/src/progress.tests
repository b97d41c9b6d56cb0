import random
import test_tabs { BrowserTab, css }
import ./dragons { Dragon }
import ./playing {
  answer, chalk, crossed_from, go_over, label_of, open_back, open_saved, open_stored, press_hole,
  save_from_other_tab, save_text, sew, sewn_count, show_back, status,
}
import ./puzzle { Puzzle }
import ./weaver { weave }

with test_tabs

// What the page should remember of one dragon, in plain lists. A stitch is written as "F1 F3".
data Cloth { number: Int = 1, stitches: List<Text> = [], crosses: List<Text> = [] }
data Memory { earlier: List<Cloth> = [], later: List<Cloth> = [] }

type Move =
  | sew
  | chalk
  | narrow_down
  | unpick
  | undo
  | redo
  | start_over
  | new_puzzle
  | other_dragon
  | reload

// Sewing and chalking come up most, so that there's something to lose.
const moves: List<Move> =
  Move.all + [Move.sew, :sew, :sew, :sew, :chalk, :chalk, :chalk, :narrow_down, :undo, :undo, :redo]

// Both dragons have these beads, and these stitches within reach of them.
const beads: List<Text> = ["A3", "C2", "F1"]
const legal: List<Text> = ["C2 C4", "C2 F1", "F1 E3", "A3 C2"]

fn shown_stitches(tab: BrowserTab) -> List<Text> {
  var shown = List<Text>()
  for bead in beads {
    label = label_of(tab, bead)
    if label.cut_text("sewn to ").1 is some(rest) { shown.push("{bead} {rest[..2]}") }
  }

  expect sewn_count(tab) == shown.size
  shown
}

// Each bead is picked up, since a sewn one hides its crosses until then.
fn shown_crosses(tab: BrowserTab) -> List<Text> {
  var shown = List<Text>()
  for bead in beads {
    press_hole(tab, bead)
    for ring in crossed_from(tab, bead) { shown.push("{bead} {ring}") }
    tab.press("escape")
  }

  shown
}

fn Cloth.change_to(edit self, stitches: [Text], crosses: [Text], edit memory: Memory) {
  changed = Cloth { number: @number, stitches: stitches.sorted(), crosses: crosses.sorted() }
  if changed == self { return }
  memory = Memory { earlier: memory.earlier + [self] }
  self = changed
}

fn open_stitches(puzzle: Puzzle, stitches: [Text], crosses: [Text], bead: Str) -> List<Text> {
  var open = List<Text>()
  for from, front in puzzle.stitches {
    if front.end.name() != bead or stitches.any(it => it.starts_with(bead)) { continue }
    for ring in puzzle.stitches.map(it => it.start) {
      steps = (ring.column - front.end.column).abs() + (ring.row - front.end.row).abs()
      stitch = "{bead} {ring.name()}"
      if steps == 0 or steps > puzzle.reach or crosses.has(stitch) { continue }
      if stitches.any(it => it[3..] == ring.name()) { continue }
      if puzzle.clues.any(it => it is :length(at, given) and at == from and given != steps) {
        continue
      }

      open.push(stitch)
    }
  }

  open
}

// Only three beads are ever sewn, so any loop is early.
fn closes_loop(puzzle: Puzzle, stitches: [Text], stitch: Str) -> Bool {
  var ring: Text = stitch[3..]
  loop {
    front = puzzle.stitches.first_where(it => it.start.name() == ring) else panic("no such ring")
    if front.end.name() == stitch[..2] { return true }
    onward = stitches.first_where(it => it[..2] == front.end.name()) else return false
    ring = onward[3..]
  }
}

fn Cloth.chalk(edit self, puzzle: Puzzle, stitch: Text, edit memory: Memory) {
  if @stitches.has(stitch) { return }
  var stitches = copy @stitches
  crosses = if @crosses.has(stitch) {
    @crosses.filter(it => it != stitch)
  } else {
    @crosses + [stitch]
  }

  before = open_stitches(puzzle, stitches, @crosses, stitch[..2])
  after = open_stitches(puzzle, stitches, crosses, stitch[..2])
  if before.size == 2 and after.size == 1 and not closes_loop(puzzle, stitches, after[0]) {
    stitches.push(after[0])
  }

  @change_to(stitches, crosses, edit memory)
}

test "sewing, Undo, new puzzles, changing dragons and reloading agree with plain lists" {
  set_time_limit(120s)
  (dragons, titles) = ([Dragon.hatchling, :serpent], ["Hatchling", "Sea Serpent"])
  var puzzles = dragons.map(it => weave(it, 1).puzzle)
  tab = open_back()
  var rng = random.new(each(1..=4))
  var cloths = [Cloth {}, Cloth {}], current = 0, memory = Memory {}
  for _ in 0..80 {
    stitch = legal[rng.below(legal.size)]
    bead = stitch[..2]
    edit cloth = cloths[current]
    others = cloth.stitches.filter(it => not it.starts_with(bead))
    (stitches, crosses) = (copy cloth.stitches, copy cloth.crosses)
    is_empty = stitches.is_empty() and crosses.is_empty()
    match moves[rng.below(moves.size)] {
      :sew => {
        sew(tab, [stitch])
        is_refused = crosses.has(stitch)
          or others.any(it => it[3..] == stitch[3..])
          or closes_loop(puzzles[current], others, stitch)
        if not is_refused { cloth.change_to(others + [stitch], crosses, edit memory) }
      }
      :chalk => {
        chalk(tab, [stitch])
        cloth.chalk(puzzles[current], stitch, edit memory)
      }
      :narrow_down => {
        var open = open_stitches(puzzles[current], stitches, crosses, bead)
        rng.shuffle(edit open)
        _ = open.pop()
        chalk(tab, open)
        for crossed in open { cloth.chalk(puzzles[current], crossed, edit memory) }
      }
      :unpick => {
        tab.press_in(css("#hole-{bead}"), "backspace")
        cloth.change_to(others, crosses, edit memory)
      }
      :undo => {
        tab.press("ctrl+z")
        if memory.earlier.pop() is some(it) { memory.later.push(replace(edit cloth, it)) }
      }
      :redo => {
        tab.press("ctrl+shift+z")
        if memory.later.pop() is some(it) { memory.earlier.push(replace(edit cloth, it)) }
      }
      :start_over => {
        if not is_empty { tab.click("Start over") }
        cloth.change_to([], [], edit memory)
      }
      :new_puzzle => {
        tab.click("New puzzle")
        if not is_empty { tab.click("Leave it") }
        left = weave(dragons[current], cloth.number).thread
        cloth = Cloth { number: cloth.number + 1 }
        while weave(dragons[current], cloth.number).thread == left { cloth.number += 1 }
        puzzles[current] = weave(dragons[current], cloth.number).puzzle
        memory = Memory {}
      }
      :other_dragon => {
        current = 1 - current
        tab.click(titles[current])
        memory = Memory {}
      }
      :reload => {
        tab.reload()
        memory = Memory {}
      }
    }

    show_back(tab)
    expect tab.texts(css(".tally h2")) == ["{titles[current]} no. {cloths[current].number}"]
    expect shown_stitches(tab) == cloths[current].stitches
    expect shown_crosses(tab) == cloths[current].crosses
    expect tab.is_disabled("Undo") == memory.earlier.is_empty()
    expect tab.is_disabled("Redo") == memory.later.is_empty()
  }
}

test "a save keeps what another tab has just sewn on another dragon, even unheard" {
  tab = open_back()
  work = `{"number":3,"links":[{"from":1,"to":3}]}`
  save_from_other_tab(tab, :serpent, work)
  sew(tab, ["F1 F3"])
  tab.reload()
  expect label_of(tab, "F1").contains("sewn to F3")
  tab.click("Sea Serpent")
  expect tab.texts(css(".tally h2")) == ["Sea Serpent no. 3"] and sewn_count(tab) == 1
}

test "a save that can't be read gives a fresh cloth, and is put aside" {
  damaged = each(`{"works":{"hatch`, `{"works":{"hatchling":{"number":0}}}`)
  tab = open_stored(damaged)
  show_back(tab)
  sew(tab, ["F1 F3"])
  expect tab.texts(css(".tally h2")) == ["Hatchling no. 1"] and sewn_count(tab) == 1
  expect tab.stored(:local, "progress.unread") == damaged
}

test "a solved dragon leads on to the next that sleeps, and the last to a new thread" {
  set_time_limit(120s)
  tab = open_saved(:wyvern, [])
  route = [Dragon.wyvern, :firedrake, :hatchling, :serpent, :elder]
  for at, sleeper in route {
    woven = weave(sleeper, 1)
    hidden = woven.thread.links().map(link => woven.puzzle.hidden(link))
    show_back(tab)
    sew(tab, hidden.map(it => "{it.start.name()} {it.end.name()}"))
    if route.get(at + 1) is some(next) { tab.click("Next: {next.title}") }
  }

  tab.click("Flip to the front")
  expect status(tab).ends_with("All five dragons are awake!")
  tab.click("Hide a new thread")
  tab.reload()
  expect tab.texts(css(".tally h2")) == ["Elder no. 2"] and sewn_count(tab) == 0
  expect tab.count(css(".tick")) == 5
}

test "a tab that missed another's saves doesn't put its own older puzzle back" {
  tab = open_back()
  work = `{"number":3,"links":[{"from":1,"to":5}],"was_ever_solved":true}`
  save_from_other_tab(tab, :hatchling, work)
  sew(tab, ["B7 A4"])
  tab.reload()
  expect tab.texts(css(".tally h2")) == ["Hatchling no. 3"] and tab.is_visible("Hatchling, solved")
  expect sewn_count(tab) == 1 and label_of(tab, "F1").contains("sewn to F3")
}

test "a yes to leaving one puzzle doesn't throw away the next, which another tab has begun" {
  (first, second) = (open_back(), open_back())
  sew(first, ["F1 F3"])
  first.click("New puzzle")
  second.click("New puzzle")
  second.click("Leave it")
  sew(second, ["F1 F3", "B7 A4"])
  first.click("Leave it")
  expect second.texts(css(".tally h2")) == ["Hatchling no. 2"] and sewn_count(second) == 2
}

// What another tab might have made of a hatchling that had F1 sewn to F3 and I5 to I2.
const other_tabs_work: List<Text> = [
  `{"number":1,"links":[{"from":1,"to":5},{"from":7,"to":6},{"from":11,"to":13}]}`,
  `{"number":1,"links":[{"from":1,"to":5},{"from":7,"to":6}],"was_ever_solved":true}`,
  `{"number":1,"links":[{"from":1,"to":5},{"from":7,"to":6}],"crosses":[{"from":0,"to":2}]}`,
  `{"number":2,"links":[{"from":1,"to":5},{"from":7,"to":6}]}`,
]

test "no move of any kind is saved over work that the player hasn't seen" {
  set_time_limit(120s)
  tab = open_back()
  sew(tab, ["F1 F3", "I5 I2", "B7 A4"])
  tab.click("Undo")
  move = each(Move.sew, :chalk, :unpick, :undo, :redo, :start_over, :new_puzzle)
  if move == :new_puzzle { tab.click("New puzzle") }

  // A save that's heard is only hidden from a player who has a question in front of the cloth.
  is_heard = move == :new_puzzle and each(false, true)
  save_from_other_tab(tab, :hatchling, each(other_tabs_work), is_heard: is_heard)
  before = json.decode<Progress>(tab.stored(:local, "progress") else "")
  match move {
    :sew => sew(tab, ["G7 I7"])
    :chalk => {
      tab.press("c")
      go_over(tab, ["G7 I7"])
    }
    :unpick => tab.press_in(css("#hole-F1"), "delete")
    :undo => tab.click("Undo")
    :redo => tab.click("Redo")
    :start_over => tab.click("Start over")
    else => tab.click("Leave it")
  }

  expect json.decode<Progress>(tab.stored(:local, "progress") else "") == before

  // The tab catches up and says so, and the next move is saved.
  theirs = before.work_on(:hatchling)
  expect tab.texts(css(".tally h2")) == ["Hatchling no. {theirs.number}"]
  expect sewn_count(tab) == theirs.links.size and tab.is_disabled("Undo")
  expect status(tab).starts_with("Another tab has changed this puzzle")
  if move == :chalk { tab.press("c") }
  sew(tab, ["G7 I7"])
  tab.reload()
  expect sewn_count(tab) == theirs.links.size + 1
}

test "what another tab does to another dragon changes nothing that this one shows" {
  set_time_limit(120s)
  (tab, other) = (open_back(), open_back())
  other.click("Sea Serpent")
  other.click("Flip to the back")

  // The dragon in this tab may have been left and come back to.
  sew(tab, answer[..1])
  if each(false, true) {
    tab.click("Elder")
    tab.click("Hatchling")
    tab.click("Flip to the back")
  }

  match each("needle", "hint", "redo", "replay") {
    "needle" => press_hole(tab, "F1")
    "hint" => tab.click("Hint")
    "redo" => {
      sew(tab, ["F1 F3", "B7 A4"])
      tab.click("Undo")
    }
    else => {
      sew(tab, answer[1..])
      tab.type("Follow the thread", "5")
    }
  }

  before = tab.screen()
  other.click("New puzzle")
  expect tab.screen() == before
  sew(other, ["L2 L6"])
  expect tab.screen() == before and sewn_count(other) == 1
}

test "a save that takes in another dragon's work, unheard until then, can still be undone" {
  tab = open_back()
  save_from_other_tab(tab, :serpent, `{"number":3}`)
  sew(tab, ["F1 F3"])
  tab.press("ctrl+z")
  expect sewn_count(tab) == 0 and not tab.is_disabled("Redo")
}

test "a save from before there was chalk opens whole, with none" {
  work = `{"number":2,"links":[{"from":1,"to":5},{"from":7,"to":6}],"was_ever_solved":true}`
  tab = open_stored(save_text([(:hatchling, work)]))
  expect tab.texts(css(".tally h2")) == ["Hatchling no. 2"] and tab.is_visible("Hatchling, solved")
  show_back(tab)
  expect sewn_count(tab) == 2 and shown_crosses(tab).is_empty()
}

test "a saved cross on a sewn stitch is dropped, and unpicking doesn't bring it back" {
  work = `{"links":[{"from":1,"to":5}],"crosses":[{"from":1,"to":5},{"from":1,"to":3}]}`
  tab = open_stored(save_text([(:hatchling, work)]))
  show_back(tab)
  expect label_of(tab, "F1").contains("sewn to F3") and shown_crosses(tab) == ["F1 E3"]
  tab.press_in(css("#hole-F1"), "delete")
  expect sewn_count(tab) == 0 and shown_crosses(tab) == ["F1 E3"]
}
