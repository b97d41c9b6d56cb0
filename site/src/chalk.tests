import test_tabs { BrowserTab, css }
import ./playing { click_at, click_hole, drag, open_back, point_to, sewn_count, status }

with test_tabs

fn has_lines(tab: BrowserTab, group: Str, lines: [Text]) -> Bool {
  tab.count(css("{group} polyline")) == lines.size
    and lines.all(points => tab.count(css("{group} polyline[points='{points}']")) == 1)
}

test "a stitch that would close a loop early is refused, and the whole loop is drawn" {
  tab = open_back()

  // The front goes F3 to I2, I5 to F6, and E3 to E5. The stitch from G9 is no part of the loop.
  drag(tab, "I2", "I5")
  drag(tab, "G9", "D9")
  drag(tab, "F6", "E3")
  drag(tab, "E5", "F3")
  expect status(tab)
    == "That would close a loop too early. The loop in red has only 3 of the 17 visible stitches."
  expect has_lines(tab, ".loop .in-front", ["3,2 0,1", "0,4 3,5", "4,2 4,4"])
  expect has_lines(tab, ".loop .behind", ["0,1 0,4", "3,5 4,2"])
  expect has_lines(tab, ".loop .closing", ["4,4 3,2"])
  expect sewn_count(tab) == 3

  click_at(tab, 6.0, 5.0)
  expect tab.count(css(".loop")) == 0
}

test "a stitch back to its own start is a loop of one" {
  tab = open_back()
  drag(tab, "E5", "E3")
  expect status(tab).ends_with("the stitch would only lead back to itself.")
  expect has_lines(tab, ".loop", ["4,2 4,4", "4,4 4,2"])
}

test "the needle shows its reach, the free rings in it, and the strand behind it" {
  tab = open_back()
  drag(tab, "I2", "I5")
  click_hole(tab, "F6")
  expect tab.attribute(css(".diamond"), "points") == "0,-4 4,0 0,4 -4,0"
  expect tab.attribute(css(".diamond"), "transform") == "translate(3 5)"
  expect tab.count(css(".offered .ring")) == 7
  for hole in ["E3", "E5", "F3", "H4", "G7", "I7", "G9"] {
    expect tab.count(css("#hole-{hole}.offered .ring")) == 1
  }

  expect has_lines(tab, ".strand", ["3,2 0,1", "0,1 0,4", "0,4 3,5"])
}

test "a length clue narrows the reach to that length" {
  tab = open_back()
  click_hole(tab, "F1")
  expect status(tab).starts_with("The needle is at F1. Choose a ring exactly 2 steps away")
  expect tab.attribute(css(".diamond.exact"), "points") == "0,-2 2,0 0,2 -2,0"
  expect tab.count(css(".offered")) == 1 and tab.count(css("#hole-F3.offered")) == 1
}

test "the steps are counted as the needle moves" {
  tab = open_back()
  click_hole(tab, "F3")
  point_to(tab, "I2")
  expect tab.texts(css(".steps text")) == ["4 steps"] and tab.count(css(".too-far")) == 0
  expect has_lines(tab, ".steps", ["3,2 0,2 0,1"])
  point_to(tab, "I5")
  expect tab.texts(css(".too-far text")) == ["5 steps"]
}
