import test_tabs { css, open_tab }

with test_tabs

test "the page opens on the front of the hatchling" {
  tab = open_tab("/")
  expect tab.count(css(".front .gold")) == 17

  // Its first stitch goes from A3, two holes across and one up.
  expect tab.attribute(css(".front .gold:first-child"), "transform")
    == "translate(0 2) rotate(-26.57)"
}
