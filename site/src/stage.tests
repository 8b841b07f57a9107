import test_tabs { BrowserTab, css, open_tab, wait }
import vectors { vec2 }
import ./helpers { resting_height }
import ./page_helpers { drawn_points, number_in, open_still }

with test_tabs

fn angle(tab: BrowserTab) -> Int {
  tab.texts(css("#crank-angle"))[0].strip_suffix("°")?.to_int() else panic("that isn't an angle")
}

// The roller is 6 mm in radius, which gives the picture's scale.
fn roller_height(tab: BrowserTab) -> F64 {
  -number_in(tab, "#roller", "cy") / number_in(tab, "#roller", "r") * 6.0
}

test "the crank turns by itself until it's paused" {
  tab = open_tab("/")
  wait(1s)
  tab.click("Pause")
  stopped_at = angle(tab)
  expect 75 <= stopped_at <= 82
  wait(1s)
  expect angle(tab) == stopped_at
  tab.click("Play")
  wait(200ms)
  expect angle(tab) != stopped_at
}

test "it starts still for someone who prefers less motion" {
  tab = open_still()
  wait(1s)
  expect angle(tab) == 0 and tab.is_visible("Play")
}

test "at the top of a peck the wheel has turned, the roller is up and the bird is down" {
  tab = open_still()
  expect roller_height(tab).is_near(28.0, 1e-6)
  expect tab.attribute(css(".mover"), "transform") == "rotate(0)"
  tab.type("Crank angle", "55")
  expect tab.attribute(css("#wheel"), "transform") == "rotate(55)"
  expect roller_height(tab).is_near(40.0, 1e-6)
  expect (tab.attribute(css(".mover"), "transform") else "").starts_with("rotate(38")
}

test "the roller rests on the wheel as they're drawn, on a slope as well as in a pause" {
  tab = open_still()
  wood = drawn_points(tab, ".wood").map(((x, y)) => vec2(x, y))
  for degrees in [13, 27, 84, 111, 198, 301, 359] {
    tab.type("Crank angle", "{degrees}")
    expect tab.attribute(css("#wheel"), "transform") == "rotate({degrees})"
    expect roller_height(tab).is_near(resting_height(wood, F64(degrees), 6.0), 0.02)
  }
}

test "the wheel is drawn 22 mm out at rest, and 34 mm out at a peck" {
  edge = drawn_points(open_still(), ".wood")
  expect edge.size == 720 and edge[0] == (0.0, -22.0) and edge[110] == (-27.85, -19.5)
}

test "dragging round the axle cranks the toy by hand, and stops the motor" {
  tab = open_tab("/")
  tab.type("Crank angle", "300")
  tab.click("Play")
  tab.point_at(css(".scene"), 0.0, -80.0)
  tab.pointer_down()
  start = angle(tab)
  tab.point_at(css(".scene"), 80.0, 0.0)
  tab.pointer_up()
  tab.point_at(css(".scene"), 0.0, 80.0)
  wait(1s)
  expect (angle(tab) - (start + 90 - 360)).abs() <= 1
}

test "the 10 mm ruler is to the same scale as the roller and the wheel" {
  tab = open_still()
  ruler = tab.bounding_box(css(".ruler path")).width
  expect (tab.bounding_box(css("#roller")).width / ruler).is_near(1.2, 0.06)
  expect (tab.bounding_box(css(".base-circle")).width / ruler).is_near(4.4, 0.15)
}
