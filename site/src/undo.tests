// Undo, Redo and Start over.
import test_tabs
import ./playing { label_of, open_back, sew, sewn_count }

with test_tabs

test "a moved stitch is one step to undo, and a refused or repeated one is none" {
  tab = open_back()
  sew(tab, ["F3 F6", "F3 H4", "F3 H4", "F3 G7"])
  tab.click("Undo")
  expect label_of(tab, "F3").contains("sewn to F6")
  tab.press("ctrl+z")
  expect sewn_count(tab) == 0 and tab.is_disabled("Undo")
  tab.click("Redo")
  tab.press("ctrl+shift+z")
  expect label_of(tab, "F3").contains("sewn to H4") and tab.is_disabled("Redo")
}

test "starting over can be undone" {
  tab = open_back()
  expect tab.is_disabled("Start over")
  sew(tab, ["F1 F3", "B7 A4"])
  tab.click("Start over")
  expect sewn_count(tab) == 0
  tab.click("Undo")
  expect sewn_count(tab) == 2
}

test "Undo doesn't reach into another dragon or another puzzle" {
  tab = open_back()
  sew(tab, ["F1 F3"])
  match each("dragon", "puzzle") {
    "dragon" => tab.click("Sea Serpent")
    else => {
      tab.click("New puzzle")
      tab.click("Leave it")
    }
  }

  expect tab.is_disabled("Undo")
}
