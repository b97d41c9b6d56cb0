import test_tabs { css, open_tab, wait }
import ./dragons { Dragon }
import ./playing { expect_puzzle, is_back_up, open_saved, place_on_back, show_back_of }
import ./weaver { weave }

with test_tabs

test "the cloth flips by its button, or by a click on its front" {
  tab = open_tab("/")
  expect tab.attribute(css(".face-back"), "inert") is not none
  tab.click("Flip to the back")
  expect tab.attribute(css(".face-back"), "inert") is none and is_back_up(tab)
  tab.click("Flip to the front")
  expect not is_back_up(tab)

  // The cloth ignores a click for half a second after one has flipped it. See settling.tests.
  wait(510ms)
  tab.click(css(".face-front"))
  expect is_back_up(tab)
}

test "the back is the mirror image of the front" {
  tab = open_tab("/")
  tab.click("Flip to the back")
  expect tab.attribute(css("#hole-A3"), "transform") == "translate(8 2)"
  expect tab.attribute(css("#hole-I7"), "transform") == "translate(0 6)"
  expect tab.count(css(`.shadow[transform="translate(8 2) rotate(-153.43)"]`)) == 1
  expect tab.texts(css(`.rulers text[x="8"]`)) == ["A"]
  expect tab.texts(css(`.rulers text[y="2"]`)) == ["3"]
}

test "every dragon's holes are drawn where they belong, under their letters" {
  dragon = each(Dragon.all)
  tab = open_saved(dragon, [])
  holes = Set.of(dragon.stitches().flat_map(stitch => [stitch.start, stitch.end]))
  expect tab.count(css(".hole")) == holes.size
  for hole in holes {
    (x, y) = place_on_back(dragon, hole)
    expect tab.attribute(css("#hole-{hole.name()}"), "transform") == "translate({x} {y})"
    rulers = tab.texts(css(".rulers text[x='{x}']")) + tab.texts(css(".rulers text[y='{y}']"))
    expect rulers.join("") == hole.name()
  }
}

test "each clue is shown in its place" {
  tab = open_tab("/")
  tab.click("Flip to the back")
  lengths =
    ["F1", "E3", "I5", "I7", "C4", "A3"].flat_map(hole => tab.texts(css("#hole-{hole} .length")))
  expect lengths == ["2", "2", "3", "2", "3", "4"] and tab.count(css(".length")) == 6

  expect tab.texts(css(".count")) == ["1", "1", "1", "1"]
  expect tab.attribute(css(`.count[x="1.5"][y="0.5"]`), "aria-label")
    == "Square G1–H2, crossed by 0 of 1"
  expect tab.count(css(`.tint[x="1"][y="0"]`)) == 1
  expect tab.texts(css(".tally p")) == ["Reach 4", "Sewn 0 of 17"]
}

test "every dragon shows all of its puzzle's clues, and no others" {
  set_time_limit(120s)
  tab = open_tab("/")
  for dragon in Dragon.all {
    show_back_of(tab, dragon)
    expect_puzzle(tab, dragon, 1)
  }

  // Otherwise a page that put a 1 in every square might pass.
  clues = Dragon.all.flat_map(dragon => weave(dragon, 1).puzzle.clues)
  expect clues.any(clue => clue is :crossings(_, count) and count > 1)
}
