import test_tabs { BrowserTab, css, wait }
import ./playing {
  Device, answer, click_or_tap, go_over, open_back, open_saved, open_stored, press_hole, save_text,
  sew, sew_by_hints, sewn_count, status, work_text,
}
import ./thread { Link }
import ./weaver { weave }

with test_tabs

// The panel is at its narrowest on the first two, and has its other widths on the rest.
const screens: List<(Int, Int)> = [
  (320, 568), (640, 360), (667, 375), (360, 640), (375, 667), (390, 800), (834, 1194), (1280, 800),
]

// A touch screen gets larger text and buttons, so each screen is tried with one and without.
const touch_or_not = [false, true]

// From these stitches, the elder's puzzle 29 gives the longest kind of hint.
const before_long_hint = [
  (0, 3), (1, 17), (2, 22), (3, 21), (4, 26), (5, 4), (6, 5), (14, 16), (15, 20), (16, 0), (17, 2),
  (18, 1), (19, 18), (20, 19), (26, 7),
].map(((from, to)) => Link { from, to })

// The hatchling and the serpent each lack one stitch, and the others have been solved before.
fn open_late_game(has_touch: Bool = false) -> BrowserTab {
  save = save_text([
    (:hatchling, work_text(weave(:hatchling, 1).thread.links()[1..])),
    (:serpent, work_text(weave(:serpent, 100).thread.links()[1..], number: 100)),
    (:elder, work_text(before_long_hint, number: 29, was_ever_solved: true)),
    (:wyvern, work_text([], was_ever_solved: true)),
    (:firedrake, work_text([], was_ever_solved: true)),
  ])

  open_stored(save, chosen: "elder", has_touch: has_touch)
}

// Takes a late game through each thing that the panel can show, and calls `look` at each.
fn tour_panel(tab: BrowserTab, look: fn()) {
  look()
  tab.click("Hint")
  expect status(tab).ends_with("be the wrong length or overfill a square or close a loop early.")
  look()
  while not status(tab).contains("loop early, with") { tab.click("Show why") }
  look()
  press_hole(tab, "B4")
  expect tab.is_visible("Unpick it")
  look()
  tab.press("c")
  tab.press("delete")
  expect status(tab).contains("chalk can't")
  look()
  tab.click("Hatchling")
  for _ in 0..2 {
    tab.click("Hint")
    look()
    tab.click("Sew it for me")
    look()
    tab.press_in(css("#hole-C2"), "delete")
    expect status(tab).contains("chalk can't") and tab.is_visible("Sew it again")
    look()
    tab.click("Flip to the front")
    expect status(tab).ends_with("awake!")
    look()
    tab.click(css(".onward"))
    look()
  }

  expect tab.texts(css(".tally h2")) == ["Sea Serpent no. 101"]

  // These are the longest messages about a last ring.
  tab.click("Hatchling, solved")
  tab.click("Start over")
  tab.press("c")
  sew(tab, ["B7 A4", "A3 E3", "E3 E5"])
  tab.press("c")
  look()
  go_over(tab, ["A4 A3", "A4 C2", "A4 C4"])
  expect status(tab).ends_with("but has 2.")
  look()
  go_over(tab, ["F3 I2", "F3 H4", "F3 F6", "F3 C2", "F3 C4"])
  expect status(tab).ends_with("visible stitches.")
  look()
}

test "on a phone held sideways, a solved puzzle's panel stays on the screen" {
  tab = open_back()
  tab.resize(667, 375)
  sew(tab, answer)
  panel = tab.bounding_box(css(".work"))
  expect panel.x + panel.width <= 667.0
}

// A message that fills all the room above its buttons may have been cut short.
fn is_message_whole(tab: BrowserTab) -> Bool {
  parts = tab.bounding_boxes(css(".note > *"))
  gaps = 8.0 * F64(parts.size - 1)
  parts.sum(part => part.height) + gaps < tab.bounding_box(css(".note")).height - 0.1
}

test "nothing spills out of the screen, the panel or a button, whatever the panel shows" {
  set_time_limit(120s)
  (width, height) = each(screens)
  tab = open_late_game(has_touch: each(touch_or_not))
  tab.resize(width, height)
  tour_panel(tab, () => {
    expect not tab.overflows_horizontally(css("html, .work, .note, .buttons, .work button"))
    expect tab.bounding_box(css(".work")).width <= tab.bounding_box(css(".side")).width
    expect is_message_whole(tab)
  })
}

test "a double click on Next doesn't clear the next dragon's stitches" {
  tab = open_late_game()
  tab.click("Hatchling")
  tab.click("Flip to the back")
  sew(tab, answer[..1])
  tab.point_at(css(".onward"), tab.bounding_box(css(".onward")).width / 2.0 + 10.0, 10.0)
  for _ in 0..2 {
    tab.pointer_down()
    tab.pointer_up()
  }

  expect tab.texts(css(".tally")) == ["Sea Serpent no. 100 Reach 4 Sewn 26 of 27"]
}

// How far down from the top of the panel each button is that can clear stitches or Undo, or that
// changes the tool.
fn risky_places(tab: BrowserTab) -> List<Int> {
  top = tab.bounding_box(css(".work")).y
  boxes = tab.bounding_boxes(css(".toolbar button, .shelf button, .buttons [aria-pressed]"))
  boxes.map(box => (box.y - top).round().to_int() else panic("a button has no place"))
}

test "the toolbar, Chalk and the shelf stay put, whatever the panel shows" {
  set_time_limit(120s)
  (width, height) = each(screens)
  tab = open_late_game(has_touch: each(touch_or_not))
  tab.resize(width, height)
  places = risky_places(tab)
  tour_panel(tab, () => { expect risky_places(tab) == places })
}

// Where Sew it for me and Show why are, from the panel's corner.
fn offer_places(tab: BrowserTab) -> List<(F64, F64)> {
  panel = tab.bounding_box(css(".work"))
  boxes = tab.bounding_boxes(css(".offers button"))
  boxes[..2].map(box => ((box.x - panel.x).round(), (box.y - panel.y).round()))
}

test "no button moves for a short hint or a long one, as Show why goes round and Chalk them goes" {
  set_time_limit(120s)
  ((width, height), has_touch) = (each(screens + [(390, 844)]), each(touch_or_not))
  device = if has_touch { Device.finger } else { Device.mouse }
  tab = match each("short", "long") {
    "short" => open_saved(:hatchling, [], has_touch: has_touch)
    else => open_saved(:elder, before_long_hint, number: 29, has_touch: has_touch)
  }

  tab.resize(width, height)
  places = risky_places(tab)
  click_or_tap(tab, device, "Hint")
  expect risky_places(tab) == places
  offers = offer_places(tab)
  var reasons = Set<Text>()
  while not reasons.has(status(tab)) {
    reasons.add(status(tab))
    click_or_tap(tab, device, "Show why")
    expect risky_places(tab) == places and offer_places(tab) == offers
  }

  click_or_tap(tab, device, "Chalk them")
  expect risky_places(tab) == places and offer_places(tab) == offers
}

test "after a long hint on a phone, two taps on the edge of Undo undo two moves" {
  set_time_limit(120s)
  tab = open_saved(:elder, [], number: 29, has_touch: true)
  tab.resize(390, 844)
  sew_by_hints(tab, 15, device: :finger)
  place = tab.bounding_box("Undo")
  tab.tap("Hint")
  expect tab.bounding_box("Undo") == place
  side = tab.bounding_box(css(".side"))
  for _ in 0..2 {
    tab.finger_down(css(".side"), place.x + 20.0 - side.x, place.y + place.height - 2.0 - side.y)
    tab.finger_up()
    wait(600ms)
  }

  expect tab.texts(css(".tally h2")) == ["Elder no. 29"] and sewn_count(tab) == 13
}
