import test_tabs { css }
import ./deduction { links_in_reach }
import ./dragons { Dragon }
import ./playing { chalk, crossed_from, drag, open_back, open_saved, press_hole, sew, status }
import ./sewing { Sewing }

with test_tabs

test "a length clue shows whether its stitch meets it" {
  tab = open_back()
  expect tab.count(css("#hole-F1 .length.is-open")) == 1
  drag(tab, "F1", "E3")
  expect tab.count(css("#hole-F1 .length.is-broken")) == 1
  expect status(tab) == "The stitch from F1 should be 2 steps long."
  drag(tab, "F1", "F3")
  expect tab.count(css("#hole-F1 .length.is-met")) == 1 and tab.count(css(".is-broken")) == 0
}

test "a square counts the hidden threads through it, but not those along its edge" {
  tab = open_back()
  square = css(`.count[x="3.5"][y="3.5"]`)
  drag(tab, "F3", "F6")
  expect tab.attribute(square, "aria-label") == "Square E4–F5, crossed by 0 of 1"
  drag(tab, "E5", "H4")
  expect tab.attribute(square, "class") == "count is-met"
  drag(tab, "F6", "E3")
  expect tab.attribute(square, "class") == "count is-broken"
  expect tab.count(css(`.tint.is-broken[x="3"][y="3"]`)) == 1
  expect status(tab) == "The square E4–F5 should have 1 thread across it, but has 2."
}

test "a loose bead has a mark toward each ring that's crossed out for it" {
  tab = open_back()
  chalk(tab, ["F3 F6", "F3 E3"])
  expect tab.count(css(".back .chalk-mark")) == 2 and crossed_from(tab, "F3") == ["E3", "F6"]

  // On the back, E3 is to the right.
  for place in ["0.375 0.000", "0.000 0.375"] {
    expect tab.count(css("#hole-F3 .chalk-mark[transform='translate({place})']")) == 1
  }
}

test "a held bead's crossed rings are crossed and not offered, with either tool" {
  tab = open_back()
  chalk(tab, ["F3 F6", "F3 E3", "H4 F3", "H4 I2"])
  if each(false, true) { tab.press("c") }
  expect tab.count(css(".ring-cross")) == 0
  press_hole(tab, "F3")
  expect tab.count(css(".ring-cross")) == 2 and tab.count(css(".offered .ring-cross")) == 0
  expect tab.count(css("#hole-F6 .ring-cross, #hole-E3 .ring-cross, #hole-H4.offered")) == 3
}

test "a sewn bead hides its crosses until it's held or unpicked" {
  tab = open_back()
  chalk(tab, ["F3 H4"])
  sew(tab, ["F3 F6"])
  expect tab.count(css(".back .chalk-mark")) == 0 and crossed_from(tab, "F3").is_empty()
  key = each("enter", "delete")
  tab.press_in(css("#hole-F3"), key)
  expect tab.count(css("#hole-F3 .chalk-mark")) == 1 and crossed_from(tab, "F3") == ["H4"]
  expect tab.count(css("#hole-H4 .ring-cross")) == (if key == "enter" { 1 } else { 0 })
}

test "no mark covers a number, on a phone's firedrake with every stitch crossed out" {
  set_time_limit(120s)
  links = links_in_reach(Sewing(Dragon.firedrake.bare_puzzle()))
  tab = open_saved(:firedrake, [], crosses: links)
  tab.resize(320, 568)
  marks = tab.bounding_boxes(css(".back .chalk-mark circle"))
  numbered = tab.bounding_boxes(css(".tint, .length circle"))
  expect marks.size == links.size and not numbered.is_empty()

  // The largest digit is 0.26 of a square wide, and 0.34 tall.
  square = tab.bounding_boxes(css(".tint"))[0].width
  for box in numbered {
    for mark in marks {
      across = (mark.x + mark.width / 2.0 - box.x - box.width / 2.0).abs() - 0.13 * square
      down = (mark.y + mark.height / 2.0 - box.y - box.height / 2.0).abs() - 0.17 * square
      expect max(across, 0.0).hypot(max(down, 0.0)) >= mark.width / 2.0
    }
  }
}
