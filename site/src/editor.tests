import test_tabs { css }
import ./helpers { motion_of, one_cam, usual_rig }
import ./page_helpers {
  dots, drawn_points, enter, on_graph, open_still, open_with, point, point_count, point_to, pull,
}

with test_tabs

test "dragging a dot reshapes the curve and the wheel as it goes, and stops when it's let go" {
  tab = open_still()
  pull(tab, (165.0, 12.0), (180.0, 20.0))
  expect drawn_points(tab, ".curve")[360] == (180.0, 20.0)
  expect drawn_points(tab, ".wood")[360].1 == 42.0
  tab.pointer_up()
  point_to(tab, 100.0, 5.0)
  expect point(tab, 4) == "20.0 mm at 180°" and tab.value("Height") == "20.0"
  expect tab.is_focused(css("#point-3"))
}

test "dragging a dot sideways changes its timing, and keeps the height that was typed" {
  tab = open_still()
  enter(tab, "Height", "12.3")
  pull(tab, (55.0, 12.3), (65.0, 12.3))
  tab.pointer_up()
  expect point(tab, 2) == "12.3 mm at 65°"

  pull(tab, (65.0, 12.3), (65.0, 13.3))
  expect point(tab, 2) == "13.5 mm at 65°"
  point_to(tab, 65.0, 12.3)
  tab.pointer_up()
  expect point(tab, 2) == "12.3 mm at 65°"
}

test "dragging a pause sideways changes nothing, and leaves nothing to undo" {
  motion = motion_of([(0, 0.0), (80, 12.3), (140, 12.3), (220, 0.0)])
  tab = open_with(one_cam(motion, usual_rig(), 22))
  pull(tab, (110.0, 12.3), (120.0, 12.3))
  tab.pointer_up()
  expect point(tab, 2) == "12.3 mm at 80°" and point(tab, 3) == "12.3 mm at 140°"
  expect tab.is_disabled("Undo")
}

test "dragging the end of the turn moves its start too" {
  tab = open_still()
  pull(tab, (359.0, 0.5), (340.0, 6.5))
  tab.pointer_up()
  curve = drawn_points(tab, ".curve")
  expect curve[0] == (0.0, 6.0) and curve[720] == (360.0, 6.0)
}

test "a pause is dragged whole, and stays level" {
  tab = open_still()
  pull(tab, (290.0, 0.5), (290.0, 5.5))
  tab.pointer_up()
  expect drawn_points(tab, ".curve")[440..].all(((_, height)) => height == 5.0)
  expect point_count(tab) == 5
}

test "a press adds one point, even if it's done twice, and says why if it can't" {
  tab = open_still()
  for _ in 0..2 {
    pull(tab, (290.0, 8.0), (290.0, 8.0))
    tab.pointer_up()
  }

  expect point_count(tab) == 6 and point(tab, 6) == "8.0 mm at 290°"
  pull(tab, (57.0, 25.0), (80.0, 25.0))
  tab.pointer_up()
  expect point_count(tab) == 6 and tab.is_visible("Points have to be at least 5° apart.")
}

test "Escape takes back a drag, though the pointer goes on moving" {
  tab = open_still()
  pull(tab, (290.0, 8.0), (300.0, 20.0))
  tab.press("escape")
  point_to(tab, 310.0, 22.0)
  tab.pointer_up()
  expect point_count(tab) == 5
}

test "a second finger is ignored, and a touch that's interrupted changes nothing" {
  tab = open_still()
  (x, y) = on_graph(tab, 55.0, 12.0)
  (_, higher) = on_graph(tab, 55.0, 20.0)
  tab.finger_down(css(".plot"), x, y)
  tab.finger_move(css(".plot"), x, higher)
  tab.finger_down(css(".plot"), x * 5.0, y, finger: 2)
  tab.finger_move(css(".plot"), x * 5.0, 10.0, finger: 2)
  tab.finger_up(finger: 2)
  expect point(tab, 2) == "20.0 mm at 55°" and point_count(tab) == 5
  tab.cancel_touch()
  expect point(tab, 2) == "12.0 mm at 55°"
}

test "the keys move and remove a point, but the first one stays" {
  tab = open_still()
  for key in ["right", "shift+right", "up", "shift+down"] { tab.press_in(css("#point-1"), key) }
  expect point(tab, 2) == "7.5 mm at 66°"
  for key in ["delete", "delete", "right", "down"] { tab.press(key) }
  expect point_count(tab) == 4 and point(tab, 1) == "0.0 mm at 0°"
  expect tab.is_disabled("Remove") and tab.is_disabled("Angle")
}

test "the keys alone can give the first peck an exact height" {
  tab = open_still()
  tab.press_in(css("#point-1"), "enter")
  for _ in 0..10 {
    if not tab.is_focused("Height") { tab.press("tab") }
  }

  enter(tab, "Height", "7.3")
  expect point(tab, 2) == "7.3 mm at 55°" and point(tab, 5) == "0.0 mm at 220°"
}

test "from every dot, the keys alone reach each of that point's fields and buttons" {
  tab = open_still()
  key = each("enter", "space")
  for index in 0..point_count(tab) {
    tab.press_in(css("#point-{index}"), key)
    controls = tab.count(css(".fields :enabled"))
    var reached = 0
    while tab.count(css(".fields :focus")) == 1 {
      expect tab.texts(css(".fields strong")) == ["Point {index + 1}"]
      reached += 1
      tab.press("tab")
    }

    expect reached == controls
  }
}

test "the keys are explained while a dot has the keyboard's focus" {
  tab = open_still()
  expect not tab.is_visible(css(".keys"))
  tab.press_in(css("#point-0"), "tab")
  expect tab.has_text(css(".keys"), "Enter goes to its fields")
}

test "the buttons add a pause, add a point on the curve and remove one" {
  tab = open_still()
  tab.click("Add pause")
  expect point(tab, 3) == "12.0 mm at 82°" and tab.count(css(".pause")) == 2
  tab.click("Add point")
  expect point(tab, 4) == "6.0 mm at 96°"
  tab.click("Remove")
  expect point(tab, 4) == "0.0 mm at 110°"
}

test "the first dot stands at the delay, and the others follow it round" {
  tab = open_still()
  enter(tab, "Delay", "180")
  expect dots(tab)
    == ["0.0 mm at 180°", "12.0 mm at 235°", "0.0 mm at 290°", "12.0 mm at 345°", "0.0 mm at 40°"]
  expect tab.attribute(css(".pause"), "d") == "M 40 0 H 180" and tab.count(css(".twin")) == 0
  pull(tab, (180.0, 0.5), (200.0, 0.5))
  tab.pointer_up()
  tab.press("right")
  expect point(tab, 1) == "0.0 mm at 180°"
  expect tab.value("Angle") == "180" and tab.is_disabled("Angle")
}

test "a dot is dragged, keyed or typed past either end, and stops 5° from its neighbors" {
  tab = open_still()
  enter(tab, "Delay", "180")
  pull(tab, (345.0, 12.0), (365.0, 12.0))
  tab.pointer_up()
  expect point(tab, 4) == "12.0 mm at 5°" and tab.value("Angle") == "5"
  (plot, dot) = (tab.bounding_box(css(".plot")), tab.bounding_box(css("#point-3")))
  expect (dot.x + dot.width / 2.0).is_near(plot.x + plot.width * 5.0 / 360.0, 1.0)
  tab.press("shift+left")
  expect point(tab, 4) == "12.0 mm at 355°"
  for _ in 0..5 { tab.press("right") }
  expect point(tab, 4) == "12.0 mm at 0°" and tab.count(css(".twin.selected")) == 1
  pull(tab, (0.5, 12.0), (-9.5, 12.0))
  tab.pointer_up()
  expect point(tab, 4) == "12.0 mm at 350°"
  for (typed, angle) in [(38, 35), (340, 340), (370, 10), (-20, 340), (100, 35), (250, 295)] {
    enter(tab, "Angle", "{typed}")
    expect point(tab, 4) == "12.0 mm at {angle}°"
  }
}

test "a new pause is 30° long if there's room, and its new dot is selected" {
  tab = open_still()
  tab.click(css("#point-4"))
  tab.click("Add pause")
  expect point(tab, 6) == "0.0 mm at 250°" and tab.texts(css(".fields strong")) == ["Point 6"]
  expect tab.is_focused(css("#point-5"))
}

test "a dot that a button gives the focus to is brought into the window" {
  tab = open_still()
  tab.resize(1280, 400)
  enter(tab, "Height", "30")
  tab.scroll_by(css("html"), 0.0, tab.bounding_box("Add pause").y - 20.0)
  expect tab.bounding_box(css("#point-1")).y < -100.0
  tab.click("Add pause")
  expect tab.is_focused(css("#point-2")) and tab.bounding_box(css("#point-2")).y >= 0.0
}
