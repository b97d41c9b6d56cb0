// The half second for which the cloth ignores presses, after it has been flipped or uncovered.
import test_tabs { BrowserTab, css, open_tab, wait }
import ./playing {
  Device, answer, click_or_tap, is_back_up, label_of, open_back, open_saved, place_of, sew,
  sewn_count, status, stroke,
}
import ./weaver { weave }

with test_tabs

// The middle of F3 to F6 on the hatchling's back, where a press unpicks that stitch.
const mid_stitch = (3.0, 3.5)

// Stet notes that it dropped the second click. The back acts on the press, which Stet lets through,
// so it's the cloth's own wait that's tested.
test "with reduced motion, a double click on the front only flips it" {
  tab = open_back()
  tab.set_reduced_motion(true)
  sew(tab, ["F3 F6"])
  tab.reload()
  stroke(tab, [mid_stitch])
  wait(each(50ms, 200ms, 400ms))
  stroke(tab, [mid_stitch])
  expect is_back_up(tab) and sewn_count(tab) == 1
  wait(1s)
  stroke(tab, [mid_stitch])
  expect sewn_count(tab) == 0
}

test "with reduced motion, a double tap on a solved dragon leaves it solved" {
  tab = open_saved(:hatchling, weave(:hatchling, 1).thread.links(), has_touch: true)
  tab.resize(390, 844)
  tab.set_reduced_motion(true)
  tab.reload()
  stroke(tab, [mid_stitch], device: :finger)
  wait(300ms)
  stroke(tab, [mid_stitch], device: :finger)
  expect is_back_up(tab) and sewn_count(tab) == 17
  tab.reload()
  expect tab.texts(css(".tally .sewn")) == ["Sewn 17 of 17"]
}

// Each is a click or a tap that brings some cloth into view, by flipping it or by uncovering it.
type Reveal =
  | front
  | flip_to_back
  | flip_to_front
  | hint
  | undo
  | start_over
  | other_dragon
  | replay
  | slider
  | cancel
  | leave
  | close_keys
  | dismiss

// Gets the page ready by keys alone, and gives the target to press.
fn prepare(tab: BrowserTab, way: Reveal) -> Text {
  if way is :front | :flip_to_back | :hint | :undo | :start_over { tab.press("f") }
  if way is :replay | :slider { sew(tab, answer) }
  if way is :cancel | :leave { tab.press_in("New puzzle", "enter") }
  if way == :close_keys { tab.press_in("Play with the keyboard", "enter") }
  if way == :dismiss {
    tab.set_storage_full(true)
    sew(tab, ["B7 A4"])
  }

  match way {
    :front => css(".front")
    :flip_to_back => "Flip to the back"
    :flip_to_front => "Flip to the front"
    :hint => "Hint"
    :undo => "Undo"
    :start_over => "Start over"
    :other_dragon => "Elder"
    :replay => "Sew it again"
    :slider => "Follow the thread"
    :cancel => "Cancel"
    :leave => "Leave it"
    :close_keys => "Close"
    :dismiss => "Dismiss"
  }
}

test "whatever click or tap reveals the cloth, presses that start in the next half second do nothing" {
  set_time_limit(120s)
  (way, (device, is_reduced)) =
    (each(Reveal.all), each((Device.mouse, true), (Device.finger, false)))
  tab = open_saved(:hatchling, [], has_touch: device == :finger)
  tab.set_reduced_motion(is_reduced)
  sew(tab, ["F3 F6"])
  click_or_tap(tab, device, prepare(tab, way))

  // A press on F3 would pick up the needle, or on the front would flip the cloth.
  before = (is_back_up(tab), status(tab))
  for hold in [0ms, 100ms] {
    wait(220ms)
    stroke(tab, [place_of("F3")], device: device, hold: hold)
    expect (is_back_up(tab), status(tab)) == before
  }

  stroke(tab, [place_of("F3")], device: device)
  expect (is_back_up(tab), status(tab)) != before
}

test "the cloth doesn't wait after a flip by keys, or after a click that reveals nothing" {
  tab = open_back()
  tab.set_reduced_motion(true)
  sew(tab, ["F3 F6"])
  match each("keys", "click") {
    "keys" => for _ in 0..2 { tab.press("f") }
    else => tab.click("Hint")
  }

  stroke(tab, [mid_stitch])
  expect sewn_count(tab) == 0
}

test "closing a dialog by Escape starts the wait too" {
  tab = open_back()
  sew(tab, ["F3 F6"])
  tab.click(each("Play with the keyboard", "New puzzle"))
  tab.press("escape")
  wait(300ms)
  stroke(tab, [mid_stitch])
  expect tab.count(css("dialog")) == 0 and sewn_count(tab) == 1
  wait(1s)
  stroke(tab, [mid_stitch])
  expect sewn_count(tab) == 0
}

test "keys never wait, even just after a click has flipped the cloth" {
  tab = open_tab("/")
  tab.set_reduced_motion(true)
  stroke(tab, [mid_stitch])
  sew(tab, ["F1 F3"])
  expect label_of(tab, "F1").contains("sewn to F3")
}
