import test_tabs { BrowserTab, css }
import ./playing { open_back, sew, sewn_count }

with test_tabs

fn shows_unsaved(tab: BrowserTab) -> Bool { tab.is_visible(css(".unsaved")) }

fn sew_by_hints(tab: BrowserTab, count: Int) {
  for _ in 0..count {
    tab.click("Hint")
    tab.click("Sew it for me")
  }
}

// Sews one stitch that's saved and one that isn't, and leaves the storage full.
fn open_unsaved() -> BrowserTab {
  tab = open_back()
  sew(tab, ["F1 F3"])
  tab.set_storage_full(true)
  sew(tab, ["B7 A4"])
  tab
}

test "unsaved work is still shown as that once the notice is dismissed" {
  tab = open_unsaved()
  tab.click("Dismiss")
  expect shows_unsaved(tab)
}

test "once there's room, a move saves what wasn't saved, and keeps another tab's work" {
  set_time_limit(120s)
  tab = open_unsaved()
  tab.click("Dismiss")
  tab.set_storage_full(false)
  other = open_back()
  other.click("Elder")
  sew_by_hints(other, 1)
  other.close()

  sew_by_hints(tab, 15)
  tab.click("Wyvern")
  sew_by_hints(tab, 3)
  expect not shows_unsaved(tab) and not tab.screen().contains("saved")
  tab.reload()
  for (title, count) in [("Hatchling", 17), ("Wyvern", 3), ("Elder", 1)] {
    tab.click(css(".shelf button", showing: title))
    expect sewn_count(tab) == count
  }
}
