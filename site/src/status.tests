import test_tabs { css, open_tab }
import ./playing { chalk, crossed_from, has_lines, label_of, open_back, sew, sewn_count, status }

with test_tabs

test "a hint turns the cloth over, says where to look and why, and sews only if it's asked" {
  tab = open_tab("/")
  tab.click("Hint")
  expect status(tab)
    == "The square G1–H2 needs every thread that can still cross it. Any other would be the wrong length."
  expect tab.count(css(`.turned .hinted[cx="1.5"][cy="0.5"]`)) == 1 and sewn_count(tab) == 0
  tab.click("Sew it for me")
  expect label_of(tab, "I2").contains("sewn to F1") and tab.count(css(".hinted")) == 0

  tab.press("h")
  expect status(tab).starts_with("The bead at F1 has only one ring that it can go to.")
  expect tab.count(css(`.hinted[cx="3"][cy="0"]`)) == 1
}

test "a hint about a ring marks the ring, and not the bead that goes to it" {
  tab = open_back()
  sew(tab, ["I2 F1", "F1 F3", "A3 E3", "E3 E5", "E5 H4", "I5 I2", "C4 A3"])
  tab.click("Hint")
  expect status(tab)
    == "Only one bead can get to the ring at D9. Any other would close a loop early."
  expect tab.count(css(`.hinted[cx="5"][cy="8"]`)) == 1
}

test "a wrong stitch is pointed out first, even if it breaks no clue yet" {
  tab = open_back()
  sew(tab, ["F1 F3", "G7 I5"])
  tab.click("Hint")
  expect status(tab) == "The stitch from G7 to I5 isn't where the thread went."
  expect tab.attribute(css(".mistake polyline"), "points") == "2,6 0,4"
  tab.click("Unpick it")
  expect sewn_count(tab) == 1 and label_of(tab, "F1").contains("sewn to F3")
}

test "a hint is withdrawn when the stitches change under it" {
  tab = open_back()
  sew(tab, ["F1 F3"])
  tab.click("Hint")
  expect tab.is_visible("Sew it for me")
  tab.click("Undo")
  expect not tab.is_visible("Sew it for me")
}

test "a refusal is shown as a warning, and a hint isn't" {
  tab = open_back()
  sew(tab, ["F3 G7"])
  expect tab.count(css(".note.warns")) == 1
  tab.click("Hint")
  expect tab.count(css(".note.warns")) == 0
}

test "a wrong stitch comes before a wrong cross, and a hint's buttons work with either tool" {
  tab = open_back()
  chalk(tab, ["F1 E3", "D9 B7"])
  sew(tab, ["B7 C4"])
  if each(false, true) { tab.press("c") }
  tab.click("Hint")
  expect status(tab) == "The stitch from B7 to C4 isn't where the thread went."
  tab.click("Unpick it")
  tab.click("Hint")
  expect status(tab) == "The cross from D9 to B7 is wrong. That's where the thread went."
  expect has_lines(tab, ".wrong-cross", ["5,8 7,6"])
  tab.click("Rub it out")
  expect crossed_from(tab, "D9").is_empty() and sewn_count(tab) == 0
  tab.click("Hint")
  tab.click("Chalk")
  expect status(tab).starts_with("The square G1–H2 needs")
  tab.click("Sew it for me")
  expect label_of(tab, "I2").contains("sewn to F1") and crossed_from(tab, "F1") == ["E3"]
}
