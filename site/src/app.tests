import test_tabs { css, open_tab }
import ./playing { click_hole, drag, open_back, open_saved, sew, status }

with test_tabs

test "the page opens on the front of the hatchling" {
  tab = open_tab("/")
  expect tab.count(css(".front .gold")) == 17

  // Its first stitch goes from A3, two holes across and one up.
  expect tab.attribute(css(".front .gold:first-child"), "transform")
    == "translate(0 2) rotate(-26.57)"
}

test "the first few moves go as README.md shows them" {
  tab = open_back()
  drag(tab, "F1", "F3")
  expect tab.is_visible("Sewn 1 of 17")
  click_hole(tab, "A3")
  expect tab.count(css(".offered")) == 1 and tab.count(css("#hole-E3.offered")) == 1
  click_hole(tab, "E3")
  drag(tab, "E3", "E5")
  drag(tab, "F3", "F1")
  expect status(tab).ends_with("The loop in red has only 2 of the 17 visible stitches.")
  tab.click("Chalk")
  drag(tab, "D9", "G9")
  expect status(tab) == "D9 to B7 is sewn, since it was the only one left for that bead."
  tab.click("Chalk")
  tab.click("Hint")
  expect tab.is_visible("Sewn 4 of 17") and tab.is_visible("Sew it for me")
}

// These cover phones held either way, and lie on both sides of each point where the layout changes.
const widths = [320, 340, 390, 568, 639, 640, 667, 768, 800, 832, 833, 844, 900, 1072, 1073, 1280]
const heights = [320, 375, 380, 390, 544, 545, 640, 700, 720, 800, 1200]

test "the whole hoop fits on the screen without scrolling, and nothing spills sideways" {
  set_time_limit(120s)
  width = each(widths)

  // It has the longest name.
  tab = open_saved(:serpent, [])
  for height in heights {
    tab.resize(width, height)
    hoop = tab.bounding_box(css(".hoop"))
    expect 0.0 <= hoop.x and hoop.x + hoop.width <= F64(width)
    expect 0.0 <= hoop.y and hoop.y + hoop.height <= F64(height)
    expect hoop.width >= F64(min(300, height - 64)) and (hoop.width - hoop.height).abs() < 0.5

    // A cloth that isn't square is taken to be turning, and ignores presses.
    cloth = tab.bounding_box(css(".back"))
    expect (cloth.width - cloth.height).abs() < 0.5
    expect not hoop.overlaps(tab.bounding_box(css(".side")))
    expect not tab.overflows_horizontally(css("html"))
  }
}

test "a window of any size offers the same buttons" {
  set_time_limit(120s)
  tab = open_back()
  buttons = tab.texts(css("button"))
  height = each(375, 800)
  for width in widths {
    tab.resize(width, height)
    expect tab.texts(css("button")) == buttons
  }
}

test "a tablet that's held upright has a large hoop" {
  tab = open_back()
  tab.resize(834, 1194)
  expect tab.bounding_box(css(".hoop")).width >= 600.0
}

test "of two upright screens, the wider never has the smaller hoop" {
  set_time_limit(120s)
  tab = open_back()
  height = each(700, 900, 1200, 1400)
  var last_width = 0.0
  for width in widths.filter(it => it <= height) {
    tab.resize(width, height)
    hoop = tab.bounding_box(css(".hoop"))
    expect hoop.width >= last_width
    last_width = hoop.width
  }
}

test "on a phone held sideways, the message is in view beside the hoop" {
  (width, height) = each((667, 375), (800, 380), (844, 390))
  tab = open_back()
  tab.resize(width, height)
  sew(tab, ["E5 E3"])
  message = tab.bounding_box(css(".note p"))
  expect 0.0 <= message.y and message.y + message.height <= F64(height)
}

test "clicking about at random breaks nothing" {
  set_time_limit(120s)
  open_tab("/").run_random_steps(60)
}
