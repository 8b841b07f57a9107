import test_tabs { BrowserTab, open_tab }
import ./page_helpers { enter, point }

with test_tabs

// The toy's motor is running, and every frame of it would cost the test time.
fn open_in(address: Str, browser: Str) -> BrowserTab {
  tab = open_tab(address, browser: browser)
  tab.set_frame_rate(2)
  tab
}

test "a link opens its design for a friend, but asks before it replaces her own" {
  set_time_limit(120s)
  mine = open_in("/", "mine")
  mine.click("Rabbit")
  enter(mine, "Height", "3.3")
  mine.click("Copy link")
  (_, fragment) = (mine.copied() else "").cut('#')

  hers = open_in("/", "friend")
  enter(hers, "Height", "9")
  hers.visit("/#{fragment else ""}")
  hers.click("Keep mine")
  expect point(hers, 2) == "9.0 mm at 55°"
  hers.visit("/#{fragment else ""}")
  hers.click("Open it")
  expect point(hers, 2) == "3.3 mm at 50°" and hers.value("Base radius") == "26"
  hers.click("Undo")
  expect point(hers, 2) == "9.0 mm at 55°"

  his = open_in("/#{fragment else ""}", "another friend")
  expect point(his, 2) == "3.3 mm at 50°"
  enter(his, "Height", "4")
  his.reload()
  expect point(his, 2) == "4.0 mm at 50°"
}

test "a damaged link leaves the design alone, and says so" {
  tab = open_in("/#eyJ0b3kiOiJyYWJ", "mine")
  expect tab.is_visible("That link is damaged, so your own design is still here.")
  expect point(tab, 2) == "12.0 mm at 55°"
}
