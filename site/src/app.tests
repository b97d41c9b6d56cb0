import test_tabs { css, open_tab, wait }

with test_tabs

test "the page opens on the front of the hatchling" {
  tab = open_tab("/")
  expect tab.count(css(".front .gold")) == 17

  // Its first stitch goes from A3, two holes across and one up.
  expect tab.attribute(css(".front .gold:first-child"), "transform")
    == "translate(0 2) rotate(-26.57)"
}

test "the keys are listed, and do nothing while the list is open" {
  tab = open_tab("/")
  tab.click("Play with the keyboard")
  expect tab.has_text(css("dialog"), "Flip the cloth")
  tab.press("f")
  tab.click("Close")
  expect tab.count(css("dialog")) == 0 and tab.count(css(".turned")) == 0
}

test "the whole hoop fits on the screen, and nothing spills sideways" {
  (width, height) = each((340, 640), (390, 800), (844, 390), (900, 700), (1280, 720))
  tab = open_tab("/")
  tab.resize(width, height)
  tab.click("Flip to the back")
  wait(1s)
  hoop = tab.bounding_box(css(".hoop"))
  expect 300.0 <= hoop.width <= F64(min(width, height))
  expect not tab.overflows_horizontally(css("html"))
}

test "clicking about at random breaks nothing" {
  set_time_limit(120s)
  open_tab("/").run_random_steps(60)
}
