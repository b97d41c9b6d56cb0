// Plays the whole page at random, beside a slow model of it.
import random
import test_tabs { BrowserTab, css }
import ./dragons { Dragon }
import ./playing { chalk, label_of, open_back, sew, sewn_count, show_back, shown_crosses }
import ./puzzle { Puzzle }
import ./weaver { weave }

with test_tabs

// What the page should remember of one dragon, in plain lists. A stitch is written as "F1 F3".
data Cloth { number: Int = 1, stitches: List<Text> = [], crosses: List<Text> = [] }
data Memory { earlier: List<Cloth> = [], later: List<Cloth> = [] }

type Move =
  | sew
  | chalk
  | narrow_down
  | unpick
  | undo
  | redo
  | start_over
  | new_puzzle
  | other_dragon
  | reload

// Sewing and chalking come up most, so that there's something to lose.
const moves: List<Move> =
  Move.all + [Move.sew, :sew, :sew, :sew, :chalk, :chalk, :chalk, :narrow_down, :undo, :undo, :redo]

// Both dragons have these beads, and these stitches within reach of them.
const beads: List<Text> = ["A3", "C2", "F1"]
const legal: List<Text> = ["C2 C4", "C2 F1", "F1 E3", "A3 C2"]

fn shown_stitches(tab: BrowserTab) -> List<Text> {
  var shown = List<Text>()
  for bead in beads {
    label = label_of(tab, bead)
    if label.cut_text("sewn to ").1 is some(rest) { shown.push("{bead} {rest[..2]}") }
  }

  expect sewn_count(tab) == shown.size
  shown
}

fn Cloth.change_to(edit self, stitches: [Text], crosses: [Text], edit memory: Memory) {
  changed = Cloth { number: @number, stitches: stitches.sorted(), crosses: crosses.sorted() }
  if changed == self { return }
  memory = Memory { earlier: memory.earlier + [self] }
  self = changed
}

fn open_stitches(puzzle: Puzzle, stitches: [Text], crosses: [Text], bead: Str) -> List<Text> {
  var open = List<Text>()
  for from, front in puzzle.stitches {
    if front.end.name() != bead or stitches.any(it => it.starts_with(bead)) { continue }
    for ring in puzzle.stitches.map(it => it.start) {
      steps = (ring.column - front.end.column).abs() + (ring.row - front.end.row).abs()
      stitch = "{bead} {ring.name()}"
      if steps == 0 or steps > puzzle.reach or crosses.has(stitch) { continue }
      if stitches.any(it => it[3..] == ring.name()) { continue }
      if puzzle.clues.any(it => it is :length(at, given) and at == from and given != steps) {
        continue
      }

      open.push(stitch)
    }
  }

  open
}

// Only three beads are ever sewn, so any loop is early.
fn closes_loop(puzzle: Puzzle, stitches: [Text], stitch: Str) -> Bool {
  var ring: Text = stitch[3..]
  loop {
    front = puzzle.stitches.first_where(it => it.start.name() == ring) else panic("no such ring")
    if front.end.name() == stitch[..2] { return true }
    onward = stitches.first_where(it => it[..2] == front.end.name()) else return false
    ring = onward[3..]
  }
}

fn Cloth.chalk(edit self, puzzle: Puzzle, stitch: Text, edit memory: Memory) {
  if @stitches.has(stitch) { return }
  var stitches = copy @stitches
  crosses = if @crosses.has(stitch) {
    @crosses.filter(it => it != stitch)
  } else {
    @crosses + [stitch]
  }

  before = open_stitches(puzzle, stitches, @crosses, stitch[..2])
  after = open_stitches(puzzle, stitches, crosses, stitch[..2])
  if before.size == 2 and after.size == 1 and not closes_loop(puzzle, stitches, after[0]) {
    stitches.push(after[0])
  }

  @change_to(stitches, crosses, edit memory)
}

test "sewing, Undo, new puzzles, changing dragons and reloading agree with plain lists" {
  set_time_limit(120s)
  (dragons, titles) = ([Dragon.hatchling, :serpent], ["Hatchling", "Sea Serpent"])
  var puzzles = dragons.map(it => weave(it, 1).puzzle)
  tab = open_back()
  var rng = random.new(each(1..=4))
  var cloths = [Cloth {}, Cloth {}], current = 0, memory = Memory {}
  for _ in 0..80 {
    stitch = legal[rng.below(legal.size)]
    bead = stitch[..2]
    edit cloth = cloths[current]
    others = cloth.stitches.filter(it => not it.starts_with(bead))
    (stitches, crosses) = (copy cloth.stitches, copy cloth.crosses)
    is_empty = stitches.is_empty() and crosses.is_empty()
    match moves[rng.below(moves.size)] {
      :sew => {
        sew(tab, [stitch])
        is_refused = crosses.has(stitch)
          or others.any(it => it[3..] == stitch[3..])
          or closes_loop(puzzles[current], others, stitch)
        if not is_refused { cloth.change_to(others + [stitch], crosses, edit memory) }
      }
      :chalk => {
        chalk(tab, [stitch])
        cloth.chalk(puzzles[current], stitch, edit memory)
      }
      :narrow_down => {
        var open = open_stitches(puzzles[current], stitches, crosses, bead)
        rng.shuffle(edit open)
        _ = open.pop()
        chalk(tab, open)
        for crossed in open { cloth.chalk(puzzles[current], crossed, edit memory) }
      }
      :unpick => {
        tab.press_in(css("#hole-{bead}"), "backspace")
        cloth.change_to(others, crosses, edit memory)
      }
      :undo => {
        tab.press("ctrl+z")
        if memory.earlier.pop() is some(it) { memory.later.push(replace(edit cloth, it)) }
      }
      :redo => {
        tab.press("ctrl+shift+z")
        if memory.later.pop() is some(it) { memory.earlier.push(replace(edit cloth, it)) }
      }
      :start_over => {
        if not is_empty { tab.click("Start over") }
        cloth.change_to([], [], edit memory)
      }
      :new_puzzle => {
        tab.click("New puzzle")
        if not is_empty { tab.click("Leave it") }
        left = weave(dragons[current], cloth.number).thread
        cloth = Cloth { number: cloth.number + 1 }
        while weave(dragons[current], cloth.number).thread == left { cloth.number += 1 }
        puzzles[current] = weave(dragons[current], cloth.number).puzzle
        memory = Memory {}
      }
      :other_dragon => {
        current = 1 - current
        tab.click(titles[current])
        memory = Memory {}
      }
      :reload => {
        tab.reload()
        memory = Memory {}
      }
    }

    show_back(tab)
    expect tab.texts(css(".tally h2")) == ["{titles[current]} no. {cloths[current].number}"]
    expect shown_stitches(tab) == cloths[current].stitches
    expect shown_crosses(tab, beads) == cloths[current].crosses
    expect tab.is_disabled("Undo") == memory.earlier.is_empty()
    expect tab.is_disabled("Redo") == memory.later.is_empty()
  }
}
