import test_tabs { css }
import ./design { Design }
import ./helpers { motion_of, narrow_lobe, one_cam, usual_rig }
import ./page_helpers { drawn_points, enter, number_in, open_still, open_with }

with test_tabs

// The figures here were worked out apart from this program, from the textbook formulas.
test "the first design passes every check, and nothing is marked" {
  tab = open_still()
  expect tab.texts(css("li strong")) == ["29.3°", "21.6 mm", "7.5 mm", "19.0 mm"]
  expect tab.texts(css(".limit"))
    == ["at most 30°", "radius at least 12 mm", "radius at least 1 mm", "at least 4 mm"]
  expect tab.count(css(".failed, .mark, .alarm")) == 0
}

test "a taller peck is marked as jamming in the report, on the graph and on the wheel" {
  tab = open_still()
  enter(tab, "Height", "20")
  expect tab.texts(css("li strong")) == ["40.6°", "13.7 mm", "6.9 mm", "19.0 mm"]
  expect tab.texts(css(".trouble")) == ["Would jam at 9°–39° and 71°–101°"]
  expect tab.count(css(".plot .mark")) == 2 and tab.count(css(".scene .mark")) == 2
  expect number_in(tab, ".check-slope .band:first-child", "x") == 9.0
  expect number_in(tab, ".check-slope .band:first-child", "width") == 30.0
  expect drawn_points(tab, ".plot .mark:last-child") == drawn_points(tab, ".curve")[142..203]
  expect drawn_points(tab, ".scene .mark + .mark") == drawn_points(tab, ".wood")[142..203]
}

test "pressing a warning turns the crank to it, and the toy says what's wrong there" {
  tab = open_still()
  enter(tab, "Height", "20")
  expect tab.count(css(".alarm")) == 0
  tab.click(css("li.check-slope button"))
  expect tab.texts(css(".alarm")) == ["Would jam"] and tab.count(css(".roller.stuck")) == 1
}

test "with a delay, a warning is marked and found at the crank's angles" {
  tab = open_still()
  enter(tab, "Height", "20")
  enter(tab, "Delay", "340")
  expect tab.texts(css(".trouble")) == ["Would jam at 0°–19°, 51°–81° and 349°–360°"]
  expect drawn_points(tab, ".plot .mark:last-child") == drawn_points(tab, ".curve")[698..720]
  expect drawn_points(tab, ".scene .mark:has(+ circle)") == drawn_points(tab, ".wood")[698..720]
  expect tab.count(css(".roller.stuck")) == 1
  tab.type("Crank angle", "30")
  expect tab.count(css(".roller.stuck")) == 0
  tab.click(css("li.check-slope button"))
  expect tab.texts(css(".alarm")) == ["Would jam"]
}

test "a sudden drop has a hollow that's too tight, and a peak that crosses itself" {
  tab = open_still()
  enter(tab, "Angle", "105")
  expect tab.texts(css("li strong")) == ["80.8°", "6.1 mm", "crosses itself", "19.0 mm"]
  expect tab.has_text(css("li.check-hollow"), "Too tight for the roller at")
  expect tab.count(css(".scene .mark.check-hollow")) == 1
}

// A quick drop on a small cam, which fails all four checks.
fn ruined() -> Design {
  motion = motion_of([(0, 0.0), (200, 12.0), (235, 0.0)])
  one_cam(motion, usual_rig(roller: 16, axle: 12), 9, toy: :hammer)
}

test "each of the four checks is listed, and marked at its own steps on the graph and the wheel" {
  tab = open_with(ruined())
  expect tab.texts(css(".trouble")) == [
    "Would jam at 206°–232°",
    "Too tight for the roller at 230°–235°",
    "Too sharp to cut at 200°–208°",
    "Too thin at 0°–32° and 233°–360°",
  ]

  (curve, wood) = (drawn_points(tab, ".curve"), drawn_points(tab, ".wood"))
  for (check, first, last) in [("slope", 412, 463), ("hollow", 460, 470), ("peak", 400, 415)] {
    expect drawn_points(tab, ".plot .check-{check} .mark") == curve[first..last + 1]
    expect drawn_points(tab, ".scene .mark.check-{check}") == wood[first..last + 1]
  }

  expect tab.count(css(".plot .check-wall .mark")) == 2
  expect tab.count(css(".scene .mark.check-wall")) == 2
}

test "pressing any check turns the crank to its worst place, where the toy names all that's wrong" {
  tab = open_with(ruined())
  for (check, angle, alarms) in [
    ("slope", "221°", "Would jam"),
    ("hollow", "235°", "Too tight for the roller, Too thin"),
    ("peak", "200°", "Too sharp to cut"),
    ("wall", "0°", "Too thin"),
  ] {
    tab.click(css("li.check-{check} button"))
    expect tab.texts(css("#crank-angle")) == [angle]
    expect tab.texts(css(".alarm")).join(", ") == alarms
  }
}

test "a thin lobe is marked across its neck on the turning wheel, until it's thick enough" {
  rig = usual_rig(roller: 7, axle: 3)
  tab = open_with(one_cam(narrow_lobe(), rig, 6))
  for base in ["6", "11"] {
    enter(tab, "Base radius", base)
    wood = drawn_points(tab, ".wood")

    // These are the corners for 159.5° and 200.5°.
    expect drawn_points(tab, "#wheel .neck") == [wood[319], wood[401]]
    expect number_in(tab, ".neck-ring", "cx").is_near(0.0, 0.01)
    expect number_in(tab, ".neck-ring", "cy").is_near(wood[319].1, 0.01)
  }

  enter(tab, "Base radius", "12")
  expect tab.count(css(".neck, .neck-ring")) == 0
}

test "the roller and the axle each change their own checks" {
  tab = open_still()
  enter(tab, "Roller diameter", "40")
  enter(tab, "Axle diameter", "10")
  expect tab.texts(css("li strong")) == ["21.5°", "68.8 mm", "2.1 mm", "17.0 mm"]
  expect tab.is_visible("Use 21 mm")
}
