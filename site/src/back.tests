import test_tabs { css, open_tab }

with test_tabs

test "the cloth flips by its button, or by a click on its front" {
  tab = open_tab("/")
  expect tab.attribute(css(".face-back"), "inert") is not none
  tab.click("Flip to the back")
  expect tab.attribute(css(".face-back"), "inert") is none and tab.count(css(".turned")) == 1
  tab.click("Flip to the front")
  expect tab.count(css(".turned")) == 0
  tab.click(css(".face-front"))
  expect tab.count(css(".turned")) == 1
}

test "the back is the mirror image of the front" {
  tab = open_tab("/")
  tab.click("Flip to the back")
  expect tab.attribute(css("#hole-A3"), "transform") == "translate(8 2)"
  expect tab.attribute(css("#hole-I7"), "transform") == "translate(0 6)"
  expect tab.count(css(`.shadow[transform="translate(8 2) rotate(-153.43)"]`)) == 1
  expect tab.texts(css(`.rulers text[x="8"]`)) == ["A"]
}

test "each clue is shown in its place" {
  tab = open_tab("/")
  tab.click("Flip to the back")
  lengths =
    ["F1", "E3", "I5", "I7", "C4", "A3"].flat_map(hole => tab.texts(css("#hole-{hole} .length")))
  expect lengths == ["2", "2", "3", "2", "3", "4"] and tab.count(css(".length")) == 6

  expect tab.texts(css(".count")) == ["1", "1", "1", "1"]
  expect tab.attribute(css(`.count[x="1.5"][y="0.5"]`), "aria-label")
    == "Square G1–H2, crossed by 0 of 1"
  expect tab.count(css(`.tint[x="1"][y="0"]`)) == 1
  expect tab.texts(css(".tally p")) == ["Reach 4", "Sewn 0 of 17"]
}
