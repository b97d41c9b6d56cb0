// Hints and their buttons on the page. hint.tests checks the hints themselves.
import test_tabs { BrowserTab, css, open_tab }
import ./deduction { links_in_reach }
import ./playing {
  chalk, crossed_from, has_lines, label_of, open_back, open_saved, sew, sew_by_hints, sewn_count,
  status,
}
import ./sewing { Sewing }
import ./weaver { weave }

with test_tabs

test "a hint turns the cloth over, says where to look and why, and sews only if it's asked" {
  tab = open_tab("/")
  tab.click("Hint")
  expect status(tab)
    == "The square G1–H2 needs every thread that can still cross it. Any other would be the wrong length."
  expect tab.count(css(`.turned .hinted[cx="1.5"][cy="0.5"]`)) == 1 and sewn_count(tab) == 0
  tab.click("Sew it for me")
  expect label_of(tab, "I2").contains("sewn to F1") and tab.count(css(".hinted")) == 0

  tab.press("h")
  expect status(tab).starts_with("The bead at F1 has only one ring that it can go to.")
  expect tab.count(css(`.hinted[cx="3"][cy="0"]`)) == 1
}

test "a hint about a ring marks the ring, and not the bead that goes to it" {
  tab = open_back()
  sew(tab, ["I2 F1", "F1 F3", "A3 E3", "E3 E5", "E5 H4", "I5 I2", "C4 A3"])
  tab.click("Hint")
  expect status(tab)
    == "Only one bead can get to the ring at D9. Any other would close a loop early."
  expect tab.count(css(`.hinted[cx="5"][cy="8"]`)) == 1
}

test "a wrong stitch is pointed out first, even if it breaks no clue yet" {
  tab = open_back()
  sew(tab, ["F1 F3", "G7 I5"])
  tab.click("Hint")
  expect status(tab) == "The stitch from G7 to I5 isn't where the thread went."
  expect tab.attribute(css(".mistake polyline"), "points") == "2,6 0,4"
  tab.click("Unpick it")
  expect sewn_count(tab) == 1 and label_of(tab, "F1").contains("sewn to F3")
}

test "a hint is withdrawn when the stitches change under it" {
  tab = open_back()
  sew(tab, ["F1 F3"])
  tab.click("Hint")
  expect tab.is_visible("Sew it for me")
  tab.click("Undo")
  expect not tab.is_visible("Sew it for me")
}

test "a wrong stitch comes before a wrong cross, and a hint's buttons work with either tool" {
  tab = open_back()
  chalk(tab, ["F1 E3", "D9 B7"])
  sew(tab, ["B7 C4"])
  if each(false, true) { tab.press("c") }
  tab.click("Hint")
  expect status(tab) == "The stitch from B7 to C4 isn't where the thread went."
  tab.click("Unpick it")
  tab.click("Hint")
  expect status(tab) == "The cross from D9 to B7 is wrong. That's where the thread went."
  expect has_lines(tab, ".wrong-cross", ["5,8 7,6"])
  tab.click("Rub it out")
  expect crossed_from(tab, "D9").is_empty() and sewn_count(tab) == 0
  tab.click("Hint")
  tab.click("Chalk")
  expect status(tab).starts_with("The square G1–H2 needs")
  tab.click("Sew it for me")
  expect label_of(tab, "I2").contains("sewn to F1") and crossed_from(tab, "F1") == ["E3"]
}

// Presses Show why, and gives what's said after the hint's first sentence.
fn next_reason(tab: BrowserTab) -> Text {
  tab.click("Show why")
  said = status(tab)
  said.cut_text(". ").1 else panic("no reason is given")
}

test "Show why draws a rival with its direction, and changes nothing" {
  tab = open_back()
  tab.click("Hint")
  expect tab.count(css(".rival")) == 0
  for _ in 0..2 {
    expect next_reason(tab) == "F1 to I2 is 4 steps, where the bead says 2. (1 of 1)"
    expect has_lines(tab, ".rival", ["3,0 0,1"]) and tab.count(css(".hinted")) == 1
    expect tab.attribute(css(".rival path"), "transform") == "translate(0 1) rotate(-18.43)"
  }

  expect tab.is_disabled("Undo") and tab.stored(:local, "progress") is none
  tab.click("Hint")
  expect tab.count(css(".rival")) == 0
}

test "Show why goes round the rivals, and Chalk them crosses them all out as one move" {
  tab = open_back()
  sew(tab, ["I2 F1"])
  chalk(tab, ["F1 E3"])
  if each(false, true) { tab.press("c") }
  tab.click("Hint")
  for _ in 0..2 {
    expect next_reason(tab) == "F1 to C2 is 4 steps, where the bead says 2. (1 of 3)"
    expect next_reason(tab) == "F1 to E3 is 3 steps, where the bead says 2. (2 of 3)"
    expect next_reason(tab) == "F1 to I2 is 4 steps, where the bead says 2. (3 of 3)"
  }

  tab.click("Chalk them")
  expect crossed_from(tab, "F1") == ["C2", "E3", "I2"] and sewn_count(tab) == 1
  expect status(tab).starts_with("The bead at F1 has only") and tab.count(css(".hinted")) == 1
  expect not tab.is_visible("Chalk them") and tab.is_focused("Show why")
  tab.click("Undo")
  expect crossed_from(tab, "F1") == ["E3"] and sewn_count(tab) == 1
}

test "a rival's loop is drawn whole, and a hint with no rivals only offers to sew" {
  tab = open_back()
  sew_by_hints(tab, 7)
  tab.click("Hint")
  expect status(tab).starts_with("Only one bead can get to the ring at D9.")
  expect next_reason(tab) == "B7 to D9 would close a loop early, with 1 visible stitch. (1 of 1)"
  expect has_lines(tab, ".rival", ["7,6 5,8"]) and has_lines(tab, ".loop .in-front", ["5,8 7,6"])
  tab.click("Sew it for me")
  expect label_of(tab, "G9").contains("sewn to D9") and tab.count(css(".loop, .rival")) == 0
  tab.click("Hint")
  expect status(tab).starts_with("The square F8–G9")
  expect tab.texts(css(".note button")) == ["Sew it for me"]
}

test "a rival's overfilled square is named and marked" {
  tab = open_saved(:firedrake, [])
  sew(tab, ["L2 O1", "O12 M9", "D14 A14", "A14 C13"])
  tab.click("Hint")
  expect status(tab).starts_with("The square F13–G14")
  expect next_reason(tab) == "E12 to G15 is 5 steps, where the bead says 1. (1 of 3)"
  expect next_reason(tab) == "E12 to H14 is 5 steps, where the bead says 1. (2 of 3)"
  expect tab.count(css(".overfilled")) == 0
  expect next_reason(tab) == "H14 to E12 would overfill the square G13–H14. (3 of 3)"
  expect tab.count(css(`.overfilled[x="7"][y="12"]`)) == 1
}

test "a hint's buttons alone finish a cloth that's badly sewn and mostly crossed out" {
  set_time_limit(120s)
  links = links_in_reach(Sewing(weave(:hatchling, 1).puzzle))
  tab = open_saved(:hatchling, links[..20], crosses: links[10..])
  tab.click("Chalk")
  while tab.is_visible("Hint") {
    tab.click("Hint")
    if tab.is_visible("Chalk them") { tab.click("Chalk them") }
    tab.click(css(".offers button:first-child"))
  }

  expect tab.is_visible("Hatchling, solved")
}
