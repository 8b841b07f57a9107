import test_tabs { BrowserTab, css }
import ./page_helpers {
  Hand, enter, middle_of, on_graph, open_still, point, pull, scroll_to_bottom,
}

with test_tabs

// Drags the first peck's top dot along one row of the window's pixels.
fn drag_level(tab: BrowserTab, hand: Hand, pixels: F64) {
  (x, y) = middle_of(tab, css("#point-1"))
  hand.press(tab, x, y)
  for part in 1..=5 { hand.move(tab, x + pixels * F64(part) / 5.0, y) }
  hand.lift(tab)
}

test "a level drag keeps its height while the warnings go from the foot of a scrolled page" {
  tab = open_still()
  (width, height) = each((1280, 720), (1366, 768))
  tab.resize(width, height)
  pull(tab, (55.0, 12.0), (30.0, 12.0))
  tab.pointer_up()
  scroll_to_bottom(tab)
  drag_level(tab, each(Hand.all), on_graph(tab, 25.0, 0.0).0)
  expect point(tab, 2) == "12.0 mm at 55°"
  expect tab.texts(css(".verdict p > *"))
    == ["It runs smoothly.", "The smallest base radius that works is 22 mm."]
}

test "a click keeps a dot's height when it finishes a size that clears the warnings" {
  tab = open_still()
  tab.resize(1280, 720)
  enter(tab, "Base radius", "12")
  scroll_to_bottom(tab)
  tab.type("Base radius", "30")
  drag_level(tab, each(Hand.all), 1.0)
  expect tab.value("Base radius") == "30" and point(tab, 2) == "12.0 mm at 55°"
}

test "a click keeps the height of a dot that's half out of the window" {
  tab = open_still()
  tab.resize(1366, 500)
  tab.scroll_by(css("html"), 0.0, middle_of(tab, css("#point-1")).1 - 1.0)
  expect tab.bounding_box(css("#point-1")).y < -5.0
  drag_level(tab, each(Hand.all), 1.0)
  expect point(tab, 2) == "12.0 mm at 55°" and tab.is_focused(css("#point-1"))
}
