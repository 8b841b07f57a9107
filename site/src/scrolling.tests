import test_tabs { BrowserTab, css, wait }
import ./page_helpers {
  Hand, dots, enter, middle_of, on_graph, open_still, point, pull, scroll_to_bottom, verdict,
}

with test_tabs

// Drags the first peck's top dot along one row of the window's pixels.
fn drag_level(tab: BrowserTab, hand: Hand, pixels: F64) {
  (x, y) = middle_of(tab, css("#point-1"))
  hand.press(tab, x, y)
  for part in 1..=5 { hand.move(tab, x + pixels * F64(part) / 5.0, y) }
  hand.lift(tab)
}

test "a level drag keeps its height while the warnings go from the foot of a scrolled page" {
  tab = open_still()
  (width, height) = each((1280, 720), (1366, 768))
  tab.resize(width, height)
  pull(tab, (55.0, 12.0), (30.0, 12.0))
  tab.pointer_up()
  scroll_to_bottom(tab)
  drag_level(tab, each(Hand.all), on_graph(tab, 25.0, 0.0).0)
  expect point(tab, 2) == "12.0 mm at 55°"
  expect verdict(tab) == ["It runs smoothly.", "The smallest base radius that works is 22 mm."]
}

test "a click keeps a dot's height when it finishes a size that clears the warnings" {
  tab = open_still()
  tab.resize(1280, 720)
  enter(tab, "Base radius", "12")
  scroll_to_bottom(tab)
  tab.type("Base radius", "30")
  drag_level(tab, each(Hand.all), 1.0)
  expect tab.value("Base radius") == "30" and point(tab, 2) == "12.0 mm at 55°"
}

test "a click keeps the height of a dot that's half out of the window" {
  tab = open_still()
  tab.resize(1366, 500)
  tab.scroll_by(css("html"), 0.0, middle_of(tab, css("#point-1")).1 - 1.0)
  expect tab.bounding_box(css("#point-1")).y < -5.0
  drag_level(tab, each(Hand.all), 1.0)
  expect point(tab, 2) == "12.0 mm at 55°" and tab.is_focused(css("#point-1"))
}

// Where an angle and a height are in the window.
fn in_window(tab: BrowserTab, degrees: F64, millimeters: F64) -> (F64, F64) {
  (graph, (x, y)) = (tab.bounding_box(css(".plot")), on_graph(tab, degrees, millimeters))
  (graph.x + x, graph.y + y)
}

fn heights(tab: BrowserTab) -> List<Text> { dots(tab).map(dot => dot.cut(' ').0) }

test "whatever is held, and however the page is scrolled, it goes just where the pointer does" {
  set_time_limit(120s)
  tab = open_still()
  (width, height) = each((1280, 720), (820, 1100), (390, 500))
  tab.resize(width, height)
  enter(tab, "Angle", "30")
  enter(tab, "Base radius", "12")
  tab.type("Base radius", "22")

  // These hold a dot, a pause and a new dot, each as near an edge of the window as it will scroll.
  (degrees, millimeters, number, raised) =
    each((30.0, 12.0, 2, "17.0"), (290.0, 0.5, 5, "5.0"), (290.0, 8.0, 6, "13.0"))
  edge = each(3.0, F64(height) - 3.0)
  tab.scroll_by(css("html"), 0.0, in_window(tab, degrees, millimeters).1 - edge)
  (x, y) = in_window(tab, degrees, millimeters)
  graph = tab.bounding_box(css(".plot"))

  hand = each(Hand.all)
  hand.press(tab, x, y)
  at_first = heights(tab)
  expect at_first[..5] == ["0.0", "12.0", "0.0", "12.0", "0.0"]

  // On the way, warnings go and come.
  for sideways in [25.0, -20.0, 25.0] {
    hand.move(tab, x + graph.width * sideways / 360.0, y)
    expect heights(tab) == at_first and tab.bounding_box(css(".plot")) == graph
  }

  // A test's pointer can't leave the window.
  higher = y - graph.height * 5.0 / 30.0
  if higher > 0.0 {
    hand.move(tab, x, higher)
    expect heights(tab)[number - 1] == raised and tab.bounding_box(css(".plot")) == graph
  }

  hand.move(tab, x + graph.width * 25.0 / 360.0, y)
  hand.lift(tab)
  expect heights(tab) == at_first and tab.bounding_box(css(".plot")) == graph
}

test "the wheel and the keys can't scroll a dot from under the pointer, until it's let go" {
  tab = open_still()
  tab.resize(1024, 600)
  (x, y) = middle_of(tab, css("#point-1"))
  Hand.mouse.press(tab, x, y)
  if each(true, false) { tab.scroll_by(css("#point-1"), 0.0, 60.0) } else { tab.press("end") }
  wait(1s)
  Hand.mouse.move(tab, x + 1.0, y)
  expect point(tab, 2) == "12.0 mm at 55°" and middle_of(tab, css("#point-1")) == (x, y)
  tab.pointer_up()
  tab.scroll_by(css("#point-1"), 0.0, 60.0)
  expect middle_of(tab, css("#point-1")) == (x, y - 60.0)
}

test "the room that the warnings leave at the foot of the page goes once she scrolls up" {
  tab = open_still()
  tab.resize(1280, 720)
  usual = tab.bounding_box(css("main")).height
  enter(tab, "Angle", "30")
  scroll_to_bottom(tab)
  drag_level(tab, :mouse, on_graph(tab, 25.0, 0.0).0)
  expect tab.bounding_box(css("main")).height > usual
  tab.scroll_by(css("html"), 0.0, -100.0)
  expect tab.bounding_box(css("main")).height == usual
}
