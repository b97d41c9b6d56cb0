import test_tabs { css, open_tab }
import ./playing { is_back_up, label_of, open_back, press_hole, sew, sewn_count, status }

with test_tabs

test "the arrows, Enter and Delete sew and unpick" {
  tab = open_back()
  press_hole(tab, "F1")
  tab.press("down")
  tab.press("space")
  expect label_of(tab, "F1").starts_with("F1, sewn to F3")
  tab.press("up")
  tab.press("delete")
  expect sewn_count(tab) == 0
}

test "right is right as the back is seen, and Tab comes back to the same hole" {
  tab = open_back()
  tab.press_in(css("#hole-F3"), "right")
  expect tab.is_focused(css("#hole-E3"))
  expect tab.count(css(`.hole[tabindex="0"]`)) == 1
  expect tab.attribute(css("#hole-E3"), "tabindex") == "0"
}

test "holding Enter down doesn't let go of the end again" {
  tab = open_back()
  tab.focus(css("#hole-F1"))
  tab.key_down("enter")
  tab.key_repeat("enter")
  tab.key_up("enter")
  expect status(tab).starts_with("The needle is at F1.")
}

test "each arrow goes its own way, and stays put at the edge" {
  (key, reached) = each(("left", "H4"), ("right", "E3"), ("up", "F1"), ("down", "F6"))
  tab = open_back()
  tab.press_in(css("#hole-F3"), key)
  expect tab.is_focused(css("#hole-{reached}"))
  tab.press_in(css("#hole-F1"), "up")
  expect tab.is_focused(css("#hole-F1"))
}

test "keys that are held with Ctrl or Alt are left to the browser" {
  tab = open_back()
  sew(tab, ["F3 F6"])
  tab.press_in(css("#hole-F3"), each("alt+left", "ctrl+delete", "meta+enter"))
  expect tab.is_focused(css("#hole-F3")) and sewn_count(tab) == 1
  expect status(tab).starts_with("Join each bead")
}

test "F flips the cloth and takes the focus along, and Escape puts the needle down" {
  tab = open_tab("/")
  tab.press("f")
  expect tab.is_focused(css("#hole-A3"))
  tab.press("enter")
  expect status(tab).starts_with("The needle is at A3.")
  tab.press("escape")
  expect status(tab).starts_with("Drag from")
  tab.press("f")
  expect tab.is_focused("Flip to the back")
}

test "the keys are listed, and do nothing while the list is open" {
  tab = open_tab("/")
  tab.click("Play with the keyboard")
  expect tab.has_text(css("dialog"), "Flip the cloth")
  expect tab.has_text(css("dialog"), "Switch between needle and chalk")
  tab.press("f")
  tab.click("Close")
  expect tab.count(css("dialog")) == 0 and not is_back_up(tab)
}

test "the keys are listed in a desktop window that's zoomed to twice the size" {
  tab = open_tab("/")
  tab.resize(640, 400, pixel_ratio: 2.0)
  expect tab.is_visible("Play with the keyboard")
}
