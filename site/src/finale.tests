import test_tabs { BrowserTab, css, wait }
import ./playing { is_back_up, open_back, open_solved, sew, sewn_count, status }

with test_tabs

fn gold_count(tab: BrowserTab) -> Int { tab.count(css(".front .gold")) }

fn is_dragon_awake(tab: BrowserTab) -> Bool { tab.count(css(".front.awake")) == 1 }

fn tip_of(tab: BrowserTab, axis: Str) -> F64 {
  tab.attribute(css(".tip circle"), axis)?.to_float() else panic("the needle has no {axis}")
}

test "the last stitch turns the cloth over, and the dragon is sewn again and wakes" {
  tab = open_solved()
  expect status(tab).starts_with("That's the whole thread.") and is_back_up(tab)
  wait(1500ms)
  expect not is_back_up(tab) and gold_count(tab) == 0
  wait(5s)
  expect 7 <= gold_count(tab) <= 10 and not is_dragon_awake(tab)
  wait(6s)
  expect gold_count(tab) == 17 and is_dragon_awake(tab)
  expect status(tab).ends_with("The Hatchling is awake!") and tab.is_visible("Hatchling, solved")

  tab.reload()
  expect is_dragon_awake(tab)
  tab.click("Sew it again")
  expect gold_count(tab) == 0
  tab.click("Next: Sea Serpent")
  wait(20s)
  expect gold_count(tab) == 27 and not is_dragon_awake(tab)
}

test "the slider follows the thread in its true order, front and back by turns" {
  tab = open_solved()
  holes = "A3 C2 C4 A4 C2 F1 F3 I2 F1 E3 E5 F3 F6 G7 I7 G9 D9 B7 A4 A3 E3 E5 H4 I5 I2 H4 G7 I7 I5 F6 G9 D9 B7 C4".words()
    .list()
  for done in 1..34 {
    tab.type("Follow the thread", "{done}")
    side = if done % 2 == 1 { "front" } else { "back" }
    expect tab.texts(css(".scrubber span"))
      == ["{done} of 34: {holes[done - 1]} to {holes[done]}, on the {side}"]
    expect (gold_count(tab), tab.count(css(".glimmer"))) == ((done + 1) / 2, done / 2)
  }

  tab.type("Follow the thread", "3")
  wait(20s)
  expect gold_count(tab) == 2
  expect tab.count(css(`.glimmer[x1="2"][y1="1"][x2="2"][y2="3"]`)) == 1
  expect tab.count(css(`.front .gold[transform="translate(2 3) rotate(180.00)"]`)) == 1
  tab.type("Follow the thread", "34")
  expect is_dragon_awake(tab)
}

test "undoing the last stitch calls the show off, before it starts or part way" {
  tab = open_solved()
  wait(each(500ms, 4s))
  tab.click("Undo")
  wait(20s)
  expect is_back_up(tab) and sewn_count(tab) == 16
  expect gold_count(tab) == 17 and not is_dragon_awake(tab)
}

test "redoing the last stitch puts the show on again" {
  tab = open_solved()
  tab.click("Undo")
  tab.click("Redo")
  expect status(tab).starts_with("That's the whole thread.")
  wait(1500ms)
  expect not is_back_up(tab) and gold_count(tab) == 0
}

test "the needle travels along each stitch, and waits while the tab is hidden" {
  tab = open_solved()
  wait(13s)
  tab.click("Sew it again")
  wait(250ms)

  // The first stitch goes from (0, 2) to (2, 1).
  (x, y) = (tip_of(tab, "cx"), tip_of(tab, "cy"))
  expect 0.0 < x < 2.0 and (y - (2.0 - x / 2.0)).abs() < 0.001
  tab.hide()
  wait(20s)
  tab.show()
  wait(200ms)
  expect 1 <= gold_count(tab) <= 2 and not is_dragon_awake(tab)
}

test "a whole thread that breaks a clue doesn't wake the dragon" {
  tab = open_back()
  sew(tab, [
    "C2 F1", "F1 F3", "E3 F6", "E5 I5", "F3 C4", "I2 H4", "H4 G7", "I5 I2", "F6 E5", "G7 I7",
    "I7 G9", "G9 D9", "D9 B7", "B7 A4", "C4 A3", "A4 C2", "A3 E3",
  ])
  wait(20s)
  expect sewn_count(tab) == 17 and is_back_up(tab) and not is_dragon_awake(tab)
  expect status(tab) == "The square G1–H2 should have 1 thread across it, but has 0."

  // It's still work that a new puzzle would throw away.
  tab.click("New puzzle")
  expect tab.is_visible("Leave this puzzle?") and not tab.is_visible("Hatchling, solved")
}

test "a dragon stays solved on the shelf when it's given a new thread" {
  tab = open_solved()
  tab.click("New puzzle")
  sew(tab, ["F1 F3"])
  wait(20s)
  expect tab.is_visible("Hatchling, solved") and sewn_count(tab) == 1 and not is_dragon_awake(tab)
}
