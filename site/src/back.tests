import test_tabs { css, open_tab, wait }
import ./dragons { Dragon }
import ./playing { open_saved, place_on_back }
import ./weaver { weave }

with test_tabs

test "the cloth flips by its button, or by a click on its front" {
  tab = open_tab("/")
  expect tab.attribute(css(".face-back"), "inert") is not none
  tab.click("Flip to the back")
  expect tab.attribute(css(".face-back"), "inert") is none and tab.count(css(".turned")) == 1
  tab.click("Flip to the front")
  expect tab.count(css(".turned")) == 0
  wait(510ms)
  tab.click(css(".face-front"))
  expect tab.count(css(".turned")) == 1
}

test "the back is the mirror image of the front" {
  tab = open_tab("/")
  tab.click("Flip to the back")
  expect tab.attribute(css("#hole-A3"), "transform") == "translate(8 2)"
  expect tab.attribute(css("#hole-I7"), "transform") == "translate(0 6)"
  expect tab.count(css(`.shadow[transform="translate(8 2) rotate(-153.43)"]`)) == 1
  expect tab.texts(css(`.rulers text[x="8"]`)) == ["A"]
  expect tab.texts(css(`.rulers text[y="2"]`)) == ["3"]
}

test "every dragon's holes are drawn where they belong, under their letters" {
  dragon = each(Dragon.all)
  tab = open_saved(dragon, [])
  holes = Set.of(dragon.stitches().flat_map(stitch => [stitch.start, stitch.end]))
  expect tab.count(css(".hole")) == holes.size
  for hole in holes {
    (x, y) = place_on_back(dragon, hole)
    expect tab.attribute(css("#hole-{hole.name()}"), "transform") == "translate({x} {y})"
    rulers = tab.texts(css(".rulers text[x='{x}']")) + tab.texts(css(".rulers text[y='{y}']"))
    expect rulers.join("") == hole.name()
  }
}

test "each clue is shown in its place" {
  tab = open_tab("/")
  tab.click("Flip to the back")
  lengths =
    ["F1", "E3", "I5", "I7", "C4", "A3"].flat_map(hole => tab.texts(css("#hole-{hole} .length")))
  expect lengths == ["2", "2", "3", "2", "3", "4"] and tab.count(css(".length")) == 6

  expect tab.texts(css(".count")) == ["1", "1", "1", "1"]
  expect tab.attribute(css(`.count[x="1.5"][y="0.5"]`), "aria-label")
    == "Square G1–H2, crossed by 0 of 1"
  expect tab.count(css(`.tint[x="1"][y="0"]`)) == 1
  expect tab.texts(css(".tally p")) == ["Reach 4", "Sewn 0 of 17"]
}

test "every dragon shows all of its puzzle's clues, and no others" {
  set_time_limit(120s)
  tab = open_tab("/")
  var highest_count = 0
  for dragon in Dragon.all {
    tab.click(dragon.title)
    tab.click("Flip to the back")
    puzzle = weave(dragon, 1).puzzle
    expect tab.count(css(".count, .length")) == puzzle.clues.size
    for clue in puzzle.clues {
      match clue {
        :length(from, steps) => {
          expect tab.texts(css("#hole-{puzzle.stitches[from].end.name()} .length")) == ["{steps}"]
        }
        :crossings(square, count) => {
          (x, y) = (dragon.size - 2 - square.corner.column, square.corner.row)
          expect tab.texts(css(".count[x='{x}.5'][y='{y}.5']")) == ["{count}"]
          expect tab.count(css(".tint[x='{x}'][y='{y}']")) == 1
          highest_count = max(highest_count, count)
        }
      }
    }
  }

  expect highest_count > 1
}
