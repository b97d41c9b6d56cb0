import test_tabs { css }
import ./playing { label_of, open_back, press_hole, sew, sewn_count, status }

with test_tabs

test "the arrows, Enter and Delete sew and unpick" {
  tab = open_back()
  press_hole(tab, "F1")
  tab.press("down")
  tab.press("space")
  expect label_of(tab, "F1").starts_with("F1, sewn to F3")
  tab.press("up")
  tab.press("delete")
  expect sewn_count(tab) == 0
}

test "right is right as the back is seen, and Tab comes back to the same hole" {
  tab = open_back()
  tab.press_in(css("#hole-F3"), "right")
  expect tab.is_focused(css("#hole-E3"))
  expect tab.count(css(`.hole[tabindex="0"]`)) == 1
  expect tab.attribute(css("#hole-E3"), "tabindex") == "0"
}

test "holding Enter down doesn't let go of the end again" {
  tab = open_back()
  tab.focus(css("#hole-F1"))
  tab.key_down("enter")
  tab.key_repeat("enter")
  tab.key_up("enter")
  expect status(tab).starts_with("The needle is at F1.")
}

test "flipping the cloth puts the needle down" {
  tab = open_back()
  press_hole(tab, "F1")
  tab.click("Flip to the front")
  tab.click("Flip to the back")
  press_hole(tab, "F3")
  expect sewn_count(tab) == 0 and status(tab).starts_with("The needle is at F3.")
}

test "each arrow goes its own way, and stays put at the edge" {
  (key, reached) = each(("left", "H4"), ("right", "E3"), ("up", "F1"), ("down", "F6"))
  tab = open_back()
  tab.press_in(css("#hole-F3"), key)
  expect tab.is_focused(css("#hole-{reached}"))
  tab.press_in(css("#hole-F1"), "up")
  expect tab.is_focused(css("#hole-F1"))
}

test "keys that are held with Ctrl or Alt are left to the browser" {
  tab = open_back()
  sew(tab, ["F3 F6"])
  tab.press_in(css("#hole-F3"), each("alt+left", "ctrl+delete", "meta+enter"))
  expect tab.is_focused(css("#hole-F3")) and sewn_count(tab) == 1
  expect status(tab).starts_with("Join each bead")
}
