import test_tabs { css }
import ./design { example }
import ./helpers { motion_through }
import ./motion { Delay, Point }
import ./page_helpers { enter, open_still, point, verdict }

fn degrees_apart(a: Int, b: Int) -> Int { min((a - b).floor_mod(360), (b - a).floor_mod(360)) }

test "a typed angle puts a dot as near to it as its neighbors allow" (
  points: List<Point>,
  which: u8,
  delay: Delay,
  typed: i16,
) {
  before = motion_through(points + [Point { angle: 180, height: 1.0 }])
  var design = example(:bird)
  (design.cams[0].motion, design.cams[0].delay) = (before, delay)
  index = 1 + Int(which) % (before.points.size - 1)
  Field.angle(index).set_in(edit design, 0, F64(typed))

  after = design.cams[0].motion.points[index].angle
  first = before.points[index - 1].angle + 5
  last = (before.points.get(index + 1).map(next => Int(next.angle)) else 360) - 5
  expect first <= after <= last
  for other in first..=last {
    if delay == 0 {
      expect (after - typed).abs() <= (other - typed).abs()
    } else {
      expect degrees_apart(after + delay, typed) <= degrees_apart(other + delay, typed)
    }
  }
}

test "a typed angle or height is held to what's possible, and nonsense is ignored" with test_tabs {
  tab = open_still()
  enter(tab, "Height", "7.3")
  enter(tab, "Angle", "500")
  expect point(tab, 2) == "7.3 mm at 105°" and tab.value("Angle") == "105"
  expect tab.is_disabled("Add point") and tab.is_disabled("Add pause")
  enter(tab, "Height", "99")
  enter(tab, "Height", "tall")
  expect point(tab, 2) == "30.0 mm at 105°" and tab.value("Height") == "30.0"
  expect tab.is_visible("Height has to be a number, so it's been left as it was.")
}

test "a typed angle and height are rounded, and a height may have a comma" with test_tabs {
  tab = open_still()
  enter(tab, "Angle", "62.6")
  enter(tab, "Height", "7,26")
  expect point(tab, 2) == "7.3 mm at 63°"
}

test "a size that's out of range is held to it" with test_tabs {
  tab = open_still()
  enter(tab, "Base radius", "9999")
  enter(tab, "Roller diameter", "0")
  expect tab.value("Base radius") == "150" and tab.value("Roller diameter") == "4"
}

test "each setting reaches both ends of its range" with test_tabs {
  tab = open_still()
  for (label, least, most) in [
    ("Base radius", "1", "150"),
    ("Roller diameter", "4", "40"),
    ("Axle diameter", "3", "12"),
    ("Slope limit", "15", "45"),
  ] {
    enter(tab, label, "0")
    expect tab.value(label) == least
    enter(tab, label, "999")
    expect tab.value(label) == most
  }
}

test "a delay wraps round, has to be whole, and changes no reading" with test_tabs {
  tab = open_still()
  expect tab.value("Delay") == "0"
  readings = tab.texts(css("li strong")) + verdict(tab)
  for (typed, delay) in [("-30", "330"), ("360", "0"), ("725", "5"), ("7.5", "5"), ("inf", "5")] {
    enter(tab, "Delay", typed)
    expect tab.value("Delay") == delay and tab.texts(css("li strong")) + verdict(tab) == readings
  }

  tab.type("Delay slider", "359")
  tab.reload()
  expect tab.value("Delay") == "359"
}

test "a size that isn't a whole number is refused, and its field shows the size that's in use"
    with test_tabs {
  tab = open_still()
  enter(tab, "Roller diameter", each("9.5", "9,5", "", "big"))
  expect tab.value("Roller diameter") == "12" and tab.is_disabled("Undo")
  expect tab.is_visible("Roller diameter has to be a whole number, so it's been left as it was.")
}
