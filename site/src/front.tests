import math { tau }
import test_tabs { BrowserTab, css }
import ./grid { Stitch }
import ./playing { open_saved, place_on_back }
import ./weaver { weave }

with test_tabs

// Whether a length of gold is drawn from one point to the other, inside these elements.
fn has_gold(tab: BrowserTab, inside: Str, from: (F64, F64), to: (F64, F64)) -> Bool {
  (across, down) = (to.0 - from.0, to.1 - from.1)
  degrees = (down.atan2(across) / tau * 360.0).to_fixed(2)
  gold = "{inside}.gold[transform='translate({from.0} {from.1}) rotate({degrees})']"
  width = tab.attribute(css("{gold} rect:first-child"), "width") else return false
  length = width.to_float() else return false
  (length * length - across * across - down * down).abs() < 0.001
}

fn has_on_front(tab: BrowserTab, inside: Str, stitch: Stitch) -> Bool {
  Stitch { start, end } = stitch
  has_gold(tab, inside, (F64(start.column), F64(start.row)), (F64(end.column), F64(end.row)))
}

test "every dragon is drawn with its own stitches on both sides, and states its reach" {
  set_time_limit(120s)
  dragon = each(Dragon.all)
  answer = weave(dragon, 1)
  tab = open_saved(dragon, answer.thread.links())
  count = dragon.stitches().size
  expect tab.texts(css(".tally p")) == ["Reach {dragon.reach}", "Sewn {count} of {count}"]
  expect tab.count(css(".back .sewn")) == count and tab.count(css(".back .shadow")) == count
  for link in answer.thread.links() {
    Stitch { start, end } = answer.puzzle.hidden(link)
    expect has_gold(tab, ".sewn ", place_on_back(dragon, start), place_on_back(dragon, end))
  }

  tab.click("Flip to the front")
  expect tab.count(css(".front .gold")) == count
  for stitch in dragon.stitches() { expect has_on_front(tab, ".front ", stitch) }
}

test "every dragon is sewn again in the order of its own thread, front and back by turns" {
  set_time_limit(120s)
  dragon = each(Dragon.all)
  (front, thread) = (dragon.stitches(), weave(dragon, 2).thread)
  tab = open_saved(dragon, thread.links(), number: 2)
  var stitch = 0
  for sewn in 1..=front.size {
    next = thread.next[stitch] else panic("the thread is broken")
    (down, up) = (front[stitch].end, front[next].start)

    tab.type("Follow the thread", "{2 * sewn - 1}")
    expect has_on_front(tab, ".stitches > :nth-child({2 * sewn - 1})", front[stitch])
    expect (tab.count(css(".front .gold")), tab.count(css(".glimmer"))) == (sewn, sewn - 1)
    expect tab.count(css(".tip.submerged circle[cx='{down.column}'][cy='{down.row}']")) == 1

    tab.type("Follow the thread", "{2 * sewn}")
    if sewn < front.size {
      hidden = "[x1='{down.column}'][y1='{down.row}'][x2='{up.column}'][y2='{up.row}']"
      expect tab.count(css(".glimmer{hidden}")) == 1 and tab.count(css(".submerged")) == 0
    }

    stitch = next
  }

  expect stitch == 0 and tab.count(css(".front.awake")) == 1
}
