import test_tabs { css }
import ./page_helpers { enter, open_still, point, pull, saved_design }

with test_tabs

test "from a field, Ctrl+Z undoes the design's changes, or else just what's being typed" {
  tab = open_still()
  enter(tab, "Base radius", "30")
  tab.click("Add cam")
  enter(tab, "Delay", "90")
  for (keys, cams) in [
    ("ctrl+z", "30 mm at 0°, 30 mm at 0°"),
    ("ctrl+z", "30 mm at 0°"),
    ("ctrl+shift+z", "30 mm at 0°, 30 mm at 0°"),
    ("ctrl+shift+z", "30 mm at 0°, 30 mm at 90°"),
  ] {
    tab.press(keys)
    expect saved_design(tab).cams.map(it => "{it.base} mm at {it.delay}°").join(", ") == cams
  }

  before = saved_design(tab)
  tab.type("Roller diameter", "8")
  tab.press("ctrl+z")
  expect tab.value("Roller diameter") == "12"
  tab.press("enter")
  expect saved_design(tab) == before
}

test "in the template's dialog, Ctrl+Z leaves the cut's width and the design alone" {
  tab = open_still()
  pull(tab, (55.0, 12.0), (55.0, 10.5))
  tab.pointer_up()
  tab.click("Cutting template")
  enter(tab, "Cut width", "0.2")
  tab.click("Download SVG")
  tab.press("ctrl+z")
  tab.click("Download SVG")
  [first, second] = tab.downloads() else panic("there should be two files")
  expect second.text().contains(`<circle stroke="red" r="2.9"/>`) and second == first
  tab.reload()
  expect point(tab, 2) == "10.5 mm at 55°"
  tab.click("Cutting template")
  expect tab.value("Cut width") == "0.2"
}
