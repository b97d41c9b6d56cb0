// Steps that the page tests share. They play the hatchling's first puzzle unless they say
// otherwise.
import test_tabs { BrowserTab, css, open_blank_tab, open_tab, wait }
import ./dragons { Dragon }
import ./grid { Hole }
import ./thread { Link }
import ./weaver { weave }

// Its hidden stitches, from the hole where each goes down to the one where it comes up.
pub const answer: List<Text> = [
  "C2 C4", "F1 F3", "E3 E5", "E5 H4", "F3 F6", "I2 F1", "H4 G7", "I5 I2", "F6 G9",
  "G7 I7", "I7 I5", "G9 D9", "D9 B7", "B7 A4", "C4 A3", "A4 C2", "A3 E3",
]

pub fn is_back_up(tab: BrowserTab) -> Bool { tab.count(css(".turned")) == 1 }

pub fn show_back(tab: BrowserTab) {
  if not is_back_up(tab) { tab.click("Flip to the back") }
}

pub fn show_back_of(tab: BrowserTab, dragon: Dragon) {
  tab.press_in(css(".shelf button", showing: dragon.title), "enter")
  show_back(tab)
}

// The cloth ignores presses while it turns, and for half a second after the click that flipped it.
pub fn wait_for_cloth() { wait(1s) }

pub fn open_back() -> BrowserTab {
  tab = open_tab("/")
  show_back(tab)
  wait_for_cloth()
  tab
}

fn links_text(links: [Link]) -> Text {
  "[{links.map(link => "\{\"from\":{link.from},\"to\":{link.to}}").join(",")}]"
}

// One dragon's work as it's saved. This spells it out, and takes nothing from progress.stet, since
// it's what people's browsers hold.
pub fn work_text(
  links: [Link],
  number: Int = 1,
  crosses: [Link] = [],
  was_ever_solved: Bool = false,
) -> Text {
  chalked = if crosses.is_empty() { "" } else { ",\"crosses\":{links_text(crosses)}" }
  solved = if was_ever_solved { ",\"was_ever_solved\":true" } else { "" }
  "\{\"number\":{number},\"links\":{links_text(links)}{chalked}{solved}}"
}

// A whole save, from the text of some dragons' work.
pub fn save_text(works: [(Dragon, Text)]) -> Text {
  "\{\"works\":\{{works.map(((dragon, work)) => "\"{dragon.name}\":{work}").join(",")}}}"
}

// Opens the page in a browser that holds this save, and the name of the dragon that was chosen
// last.
pub fn open_stored(save: Str, chosen: Str = "hatchling", has_touch: Bool = false) -> BrowserTab {
  tab = open_blank_tab()
  tab.store(:local, "progress", save)
  tab.store(:local, "dragon", "\"{chosen}\"")
  if has_touch { tab.add_touch_screen() }
  tab.visit("/")
  tab
}

// Opens the back of a saved game.
pub fn open_saved(
  dragon: Dragon,
  links: [Link],
  number: Int = 1,
  has_touch: Bool = false,
  crosses: [Link] = [],
) -> BrowserTab {
  work = work_text(links, number: number, crosses: crosses)
  tab = open_stored(save_text([(dragon, work)]), chosen: dragon.name, has_touch: has_touch)
  show_back(tab)
  wait_for_cloth()
  tab
}

// Sews the whole answer. Frames are few, so that the replay is quick to test.
pub fn open_solved() -> BrowserTab {
  tab = open_back()
  tab.set_frame_rate(10)
  sew(tab, answer)
  tab
}

// Sews one stitch that's saved and one that isn't, and leaves the storage full.
pub fn open_unsaved() -> BrowserTab {
  tab = open_back()
  sew(tab, ["F1 F3"])
  tab.set_storage_full(true)
  sew(tab, ["B7 A4"])
  tab
}

// Leaves just this work in storage. Unless it's heard, the tab misses that, as a frozen one would.
pub fn save_from_other_tab(tab: BrowserTab, dragon: Dragon, work: Text, is_heard: Bool = false) {
  tab.store(:local, "progress", save_text([(dragon, work)]), is_heard: is_heard)
}

// Where a hole is on the back, which has column A at the right. This takes nothing from layout,
// since it's what that is checked against.
pub fn place_on_back(dragon: Dragon, hole: Hole) -> (F64, F64) {
  (F64(dragon.size - 1 - hole.column), F64(hole.row))
}

// The same for one of the hatchling's holes, by its name.
pub fn place_of(name: Str) -> (F64, F64) {
  row = name[1..].to_int() else panic("{name} has no row")
  place_on_back(:hatchling, Hole { column: Int(name[0]) - 65, row: row - 1 })
}

pub type Device = mouse | finger

pub fn click_or_tap(tab: BrowserTab, device: Device, target: Str) {
  if device == :mouse { tab.click(target) } else { tab.tap(target) }
}

pub fn point_to(tab: BrowserTab, hole: Str) {
  (x, y) = place_of(hole)
  tab.point_at(css(".back"), x, y)
}

// Presses whichever side of the cloth is up at the first point, goes through the rest, and lets go
// after `hold`.
pub fn stroke(tab: BrowserTab, points: [(F64, F64)], device: Device = :mouse, hold: Duration = 0s) {
  face = if is_back_up(tab) { css(".back") } else { css(".front") }
  for at, (x, y) in points {
    match device {
      :mouse => {
        tab.point_at(face, x, y)
        if at == 0 { tab.pointer_down() }
      }
      :finger => if at == 0 { tab.finger_down(face, x, y) } else { tab.finger_move(face, x, y) }
    }
  }

  wait(hold)
  if device == :mouse { tab.pointer_up() } else { tab.finger_up() }
}

pub fn click_hole(tab: BrowserTab, hole: Str) { stroke(tab, [place_of(hole)]) }

pub fn drag(tab: BrowserTab, from: Str, to: Str) { stroke(tab, [place_of(from), place_of(to)]) }

// Presses Enter on a hole, which picks up its bead, or takes one that's held to its ring. Keys need
// no real browser.
pub fn press_hole(tab: BrowserTab, hole: Str) { tab.press_in(css("#hole-{hole}"), "enter") }

// Goes from each bead to its ring, with whichever tool is in hand. Each stitch is written as in
// `answer`.
pub fn go_over(tab: BrowserTab, stitches: [Text]) {
  for stitch in stitches {
    [bead, ring] = stitch.words().list() else panic("{stitch} isn't a stitch")
    press_hole(tab, bead)
    press_hole(tab, ring)
  }
}

pub fn has_chalk_in_hand(tab: BrowserTab) -> Bool {
  tab.attribute("Chalk", "aria-pressed") == "true"
}

// Goes over these stitches with the needle, which has to be in hand.
pub fn sew(tab: BrowserTab, stitches: [Text]) {
  expect not has_chalk_in_hand(tab)
  go_over(tab, stitches)
}

// Takes the chalk, goes over these stitches, and takes the needle again.
pub fn chalk(tab: BrowserTab, stitches: [Text]) {
  tab.press("c")
  expect has_chalk_in_hand(tab)
  go_over(tab, stitches)
  tab.press("c")
}

pub fn sew_by_hints(tab: BrowserTab, count: Int, device: Device = :mouse) {
  for _ in 0..count {
    click_or_tap(tab, device, "Hint")
    click_or_tap(tab, device, "Sew it for me")
  }
}

pub fn status(tab: BrowserTab) -> Text { tab.texts(css(".note p")).join(" ") }

pub fn label_of(tab: BrowserTab, hole: Str) -> Text {
  tab.attribute(css("#hole-{hole}"), "aria-label") else panic("{hole} has no label")
}

pub fn sewn_count(tab: BrowserTab) -> Int { tab.count(css(".back .sewn")) }

// The rings that a bead's label gives as crossed out.
pub fn crossed_from(tab: BrowserTab, hole: Str) -> List<Text> {
  label = label_of(tab, hole)
  (_, some(rest)) = label.cut_text("crossed out to ") else return []
  rest.cut(',').0.words().list().filter(word => word != "and").map(word => "{word}")
}

// These beads' crosses, written as stitches. Each is picked up, since a sewn one hides its crosses
// until then.
pub fn shown_crosses(tab: BrowserTab, beads: [Text]) -> List<Text> {
  var shown = List<Text>()
  for bead in beads {
    press_hole(tab, bead)
    for ring in crossed_from(tab, bead) { shown.push("{bead} {ring}") }
    tab.press("escape")
  }

  shown
}

pub fn shows_unsaved(tab: BrowserTab) -> Bool { tab.is_visible(css(".unsaved")) }

pub fn has_lines(tab: BrowserTab, group: Str, lines: [Text]) -> Bool {
  tab.count(css("{group} polyline")) == lines.size
    and lines.all(points => tab.count(css("{group} polyline[points='{points}']")) == 1)
}

// The back has to be up, with this puzzle's number, all of its clues and no others.
pub fn expect_puzzle(tab: BrowserTab, dragon: Dragon, number: Int) {
  puzzle = weave(dragon, number).puzzle
  expect tab.texts(css(".tally h2")) == ["{dragon.title} no. {number}"]
  expect tab.count(css(".count, .length")) == puzzle.clues.size
  for clue in puzzle.clues {
    match clue {
      :length(from, steps) => {
        expect tab.texts(css("#hole-{puzzle.stitches[from].end.name()} .length")) == ["{steps}"]
      }
      :crossings(square, count) => {
        // The square's top left hole is at its top right on the back.
        (right, top) = place_on_back(dragon, square.corner)
        expect tab.texts(css(".count[x='{right - 0.5}'][y='{top + 0.5}']")) == ["{count}"]
        expect tab.count(css(".tint[x='{right - 1.0}'][y='{top}']")) == 1
      }
    }
  }
}
