import test_tabs { open_tab }
import ./page_helpers { enter, point }

with test_tabs

test "a link opens its design for a friend, but asks before it replaces her own" {
  mine = open_tab("/")
  mine.click("Rabbit")
  enter(mine, "Height", "3.3")
  mine.click("Copy link")
  (_, fragment) = (mine.copied() else "").cut('#')

  hers = open_tab("/", browser: "friend")
  enter(hers, "Height", "9")
  hers.visit("/#{fragment else ""}")
  hers.click("Keep mine")
  expect point(hers, 2) == "9.0 mm at 55°"
  hers.visit("/#{fragment else ""}")
  hers.click("Open it")
  expect point(hers, 2) == "3.3 mm at 50°" and hers.value("Base radius") == "26"
  hers.click("Undo")
  expect point(hers, 2) == "9.0 mm at 55°"

  his = open_tab("/#{fragment else ""}", browser: "another friend")
  expect point(his, 2) == "3.3 mm at 50°"
  enter(his, "Height", "4")
  his.reload()
  expect point(his, 2) == "4.0 mm at 50°"
}

test "a damaged link leaves the design alone, and says so" {
  tab = open_tab("/#eyJ0b3kiOiJyYWJ")
  expect tab.is_visible("That link is damaged, so your own design is still here.")
  expect point(tab, 2) == "12.0 mm at 55°"
}
