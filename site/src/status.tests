import test_tabs { css }
import ./playing { go_over, open_back, sew, status }

with test_tabs

test "a refusal is shown as a warning, and a hint isn't" {
  tab = open_back()
  sew(tab, ["F3 G7"])
  expect tab.count(css(".note.warns")) == 1
  tab.click("Hint")
  expect tab.count(css(".note.warns")) == 0
}

test "a refusal comes before a broken clue, which comes before the tool, but not on the front" {
  tab = open_back()
  sew(tab, ["C4 C2"])
  tab.press("c")
  expect status(tab) == "The stitch from C4 should be 3 steps long."
  go_over(tab, ["F3 G7"])
  expect status(tab) == "G7 is 5 steps away, and the reach is only 4."
  tab.press("c")
  expect status(tab) == "The stitch from C4 should be 3 steps long."
  tab.press("f")
  expect status(tab)
    == "The dragon sleeps until you find the other half of its thread, which is on the back."
}
