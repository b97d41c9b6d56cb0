import test_tabs { css }
import ./playing { drag, open_back, status }

with test_tabs

test "a length clue shows whether its stitch meets it" {
  tab = open_back()
  expect tab.count(css("#hole-F1 .length.is-open")) == 1
  drag(tab, "F1", "E3")
  expect tab.count(css("#hole-F1 .length.is-broken")) == 1
  expect status(tab) == "The stitch from F1 should be 2 steps long."
  drag(tab, "F1", "F3")
  expect tab.count(css("#hole-F1 .length.is-met")) == 1 and tab.count(css(".is-broken")) == 0
}

test "a square counts the hidden threads through it, but not those along its edge" {
  tab = open_back()
  square = css(`.count[x="3.5"][y="3.5"]`)
  drag(tab, "F3", "F6")
  expect tab.attribute(square, "aria-label") == "Square E4–F5, crossed by 0 of 1"
  drag(tab, "E5", "H4")
  expect tab.attribute(square, "class") == "count is-met"
  drag(tab, "F6", "E3")
  expect tab.attribute(square, "class") == "count is-broken"
  expect tab.count(css(`.tint.is-broken[x="3"][y="3"]`)) == 1
  expect status(tab) == "The square E4–F5 should have 1 thread across it, but has 2."
}
