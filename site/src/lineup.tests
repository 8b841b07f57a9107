import test_tabs { BrowserTab, css }
import vectors { vec2 }
import ./helpers { all_four, resting_height, several }
import ./page_helpers { cam_tabs, drawn_points, enter, number_in, open_with, select_cam }

with test_tabs

// How far each of two rods is above its lowest, in millimeters.
fn rod_lifts(tab: BrowserTab) -> List<Text> {
  [".bay:not(.bay + .bay) .rod", ".bay + .bay .rod"].map(rod => {
    ((-number_in(tab, rod, "y") - figures.rod_height) / units_a_millimeter).to_fixed(1)
  })
}

test "two birds peck in turn off one crank, whichever is selected" {
  tab = open_with(several([(:bird, 0), (:bird, 180)]))
  select_cam(tab, each(1, 2))
  tab.type("Crank angle", "55")
  expect rod_lifts(tab) == ["12.0", "0.0"]
  expect tab.attribute(css(".bay + .bay .mover"), "transform") == "rotate(0)"
  tab.type("Crank angle", "235")
  expect rod_lifts(tab) == ["0.0", "12.0"]
  expect (tab.attribute(css(".bay + .bay .mover"), "transform") else "").starts_with("rotate(36")
}

test "under the figures is the selected cam, with its own marks, and its roller resting on it" {
  tab = open_with(several([(:bird, 0), (:hammer, 90)]))
  expect tab.texts(css(".cam-name")) == ["Cam 1"] and tab.count(css(".scene .mark")) == 0
  select_cam(tab, 2)
  expect tab.texts(css(".cam-name")) == ["Cam 2"] and tab.count(css(".scene .mark")) == 1
  wood = drawn_points(tab, ".wood").map(((x, y)) => vec2(x, y))
  for degrees in [0, 20, 200] {
    tab.type("Crank angle", "{degrees}")
    height = -number_in(tab, "#roller", "cy") / number_in(tab, "#roller", "r") * 4.0
    expect height.is_near(resting_height(wood, F64(degrees), 4.0), 0.02)
  }
}

test "the shorter picture is still cranked by dragging round its axle" {
  tab = open_with(all_four())
  tab.point_at(css(".scene"), 0.0, -60.0)
  tab.pointer_down()
  tab.point_at(css(".scene"), 60.0, -59.0)
  expect tab.texts(css("#crank-angle")) == ["45°"]
}

test "on a phone, four figures stand apart in order, and the graph stays put as the cams change" {
  tab = open_with(all_four())
  tab.resize(340, 700)
  expect tab.texts(css(".bay text")) == ["1", "2", "3", "4"]
  movers =
    [".bird", ".rabbit", ".boat", ".hammer"].map(toy => tab.bounding_box(css("{toy} .mover")))
  expect movers.all(box => box.width > 35.0)
  for i in 1..4 { expect movers[i - 1].x + movers[i - 1].width < movers[i].x }

  before = graph_depth(tab)
  enter(tab, "Height", "30")
  enter(tab, "Angle", "105")
  expect cam_tabs(tab)[0] == "Cam 1 can't be cut" and graph_depth(tab).is_near(before, 0.1)
}

fn graph_depth(tab: BrowserTab) -> F64 {
  tab.bounding_box(css(".plot")).y - tab.bounding_box(css("h1")).y
}
