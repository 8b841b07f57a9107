import test_tabs { css }
import ./helpers { motion_of, one_cam, several, usual_rig }
import ./page_helpers { drawn_points, enter, open_still, open_with, pull, saved_design, select_cam }

with test_tabs

test "the graph shows two pecks, and then a level pause to the end of the turn" {
  tab = open_still()
  curve = drawn_points(tab, ".curve")
  expect curve[0] == (0.0, 0.0) and curve[55] == (27.5, 6.0) and curve[330] == (165.0, 12.0)
  expect curve[440..].all(((_, height)) => height == 0.0) and curve.last() == (360.0, 0.0)
  expect tab.attribute(css(".pause"), "d") == "M 220 0 H 360"
}

test "the graph is marked every 5 mm, up to the greatest height" {
  expect open_still().texts(css(".tick.beside"))
    == ["0 mm", "5 mm", "10 mm", "15 mm", "20 mm", "25 mm", "30 mm"]
}

test "the playhead rides the curve at the crank's angle" {
  tab = open_still()
  tab.type("Crank angle", "165")
  (plot, dot) = (tab.bounding_box(css(".plot")), tab.bounding_box(css(".playhead span")))
  expect (dot.x + dot.width / 2.0).is_near(plot.x + plot.width * 165.0 / 360.0, 1.0)
  expect (dot.y + dot.height / 2.0).is_near(plot.y + plot.height * 18.0 / 30.0, 1.0)
}

test "a delay moves the curve, its pause and the playhead's height round the graph" {
  tab = open_still()
  undelayed = drawn_points(tab, ".curve")
  enter(tab, "Delay", "90")
  for step, (angle, height) in drawn_points(tab, ".curve") {
    expect angle == F64(step) / 2.0 and height == undelayed[(step + 540) % 720].1
  }

  expect tab.attribute(css(".pause:not(.pause + .pause)"), "d") == "M 0 0 H 90"
  expect tab.attribute(css(".pause + .pause"), "d") == "M 310 0 H 360"
  tab.type("Crank angle", "145")
  (plot, dot) = (tab.bounding_box(css(".plot")), tab.bounding_box(css(".playhead span")))
  expect (dot.y + dot.height / 2.0).is_near(plot.y + plot.height * 18.0 / 30.0, 1.0)
}

test "another cam's curve lies behind, with its number, just as it's drawn when it's selected" {
  tab = open_with(several([(:bird, 0), (:rabbit, 300)]))
  (bird, rabbit) = (drawn_points(tab, ".curve"), drawn_points(tab, ".other"))
  expect rabbit[130] == (65.0, 20.0) and tab.texts(css(".curve-number")) == ["2"]
  (plot, number) = (tab.bounding_box(css(".plot")), tab.bounding_box(css(".curve-number")))
  expect (number.x + number.width + 4.0).is_near(plot.x + plot.width * 65.0 / 360.0, 1.0)
  select_cam(tab, 2)
  expect drawn_points(tab, ".curve") == rabbit and drawn_points(tab, ".other") == bird
  expect tab.texts(css(".curve-number")) == ["1"]
}

test "a drag on another cam's curve adds a dot to the selected one" {
  design = several([(:bird, 0), (:rabbit, 150)])
  tab = open_with(design)
  pull(tab, (275.0, 20.0), (275.0, 25.0))
  tab.pointer_up()
  cams = saved_design(tab).cams
  expect cams[0].motion.points.size == 6 and cams[1] == design.cams[1]
}

test "the numbers of cams that are alike don't hide each other, a dot or a pause's label" {
  tab = open_with(one_cam(motion_of([(0, 0.0), (150, 20.0), (200, 20.0)]), usual_rig(), 40))
  for _ in 0..3 { tab.click("Add cam") }
  select_cam(tab, 2)
  tab.resize(340, 800)
  expect tab.texts(css(".curve-number")) == ["1", "3", "4"]
  numbers = tab.bounding_boxes(css(".curve-number"))
  others = tab.bounding_boxes(css("#point-1, .pause-label"))
  for i, box in numbers {
    expect not (others + numbers[..i]).any(other => other.overlaps(box))
  }
}

test "a pause is labeled once it's 45° long" {
  tab = open_still()
  tab.click("Rabbit")
  expect tab.texts(css(".pause-label")) == ["pause"]
  tab.click(css("#point-4"))
  enter(tab, "Angle", "244")
  expect tab.texts(css(".pause-label")) == ["pause"]
  enter(tab, "Angle", "245")
  expect tab.texts(css(".pause-label")) == ["pause", "pause"]
}
