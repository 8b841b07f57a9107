import test_tabs { css }
import ./page_helpers { drawn_points, enter, open_still }

with test_tabs

test "the graph shows two pecks, and then a level pause to the end of the turn" {
  tab = open_still()
  curve = drawn_points(tab, ".curve")
  expect curve[0] == (0.0, 0.0) and curve[55] == (27.5, 6.0) and curve[330] == (165.0, 12.0)
  expect curve[440..].all(((_, height)) => height == 0.0) and curve.last() == (360.0, 0.0)
  expect tab.attribute(css(".pause"), "d") == "M 220 0 H 360"
}

test "the playhead rides the curve at the crank's angle" {
  tab = open_still()
  tab.type("Crank angle", "165")
  (plot, dot) = (tab.bounding_box(css(".plot")), tab.bounding_box(css(".playhead span")))
  expect (dot.x + dot.width / 2.0).is_near(plot.x + plot.width * 165.0 / 360.0, 1.0)
  expect (dot.y + dot.height / 2.0).is_near(plot.y + plot.height * 18.0 / 30.0, 1.0)
}

test "a delay moves the curve, its pause and the playhead's height round the graph" {
  tab = open_still()
  undelayed = drawn_points(tab, ".curve")
  enter(tab, "Delay", "90")
  for step, (angle, height) in drawn_points(tab, ".curve") {
    expect angle == F64(step) / 2.0 and height == undelayed[(step + 540) % 720].1
  }

  expect tab.attribute(css(".pause:not(.pause + .pause)"), "d") == "M 0 0 H 90"
  expect tab.attribute(css(".pause + .pause"), "d") == "M 310 0 H 360"
  tab.type("Crank angle", "145")
  (plot, dot) = (tab.bounding_box(css(".plot")), tab.bounding_box(css(".playhead span")))
  expect (dot.y + dot.height / 2.0).is_near(plot.y + plot.height * 18.0 / 30.0, 1.0)
}
