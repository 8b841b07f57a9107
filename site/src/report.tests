import test_tabs { css }
import ./page_helpers { drawn_points, enter, number_in, open_still }

with test_tabs

// The figures here were worked out apart from this program, from the textbook formulas.
test "the first design passes every check, and nothing is marked" {
  tab = open_still()
  expect tab.texts(css("li strong")) == ["29.3°", "21.6 mm", "7.5 mm", "19.0 mm"]
  expect tab.texts(css(".limit"))
    == ["at most 30°", "radius at least 12 mm", "radius at least 1 mm", "at least 4 mm"]
  expect tab.count(css(".failed, .mark, .alarm")) == 0
}

test "a taller peck is marked as jamming in the report, on the graph and on the wheel" {
  tab = open_still()
  enter(tab, "Height", "20")
  expect tab.texts(css("li strong")) == ["40.6°", "13.7 mm", "6.9 mm", "19.0 mm"]
  expect tab.texts(css(".trouble")) == ["Would jam at 9°–39° and 71°–101°"]
  expect tab.count(css(".plot .mark")) == 2 and tab.count(css(".scene .mark")) == 2
  expect number_in(tab, ".check-slope .band:first-child", "x") == 9.0
  expect number_in(tab, ".check-slope .band:first-child", "width") == 30.0
  expect drawn_points(tab, ".plot .mark:last-child") == drawn_points(tab, ".curve")[142..203]
  expect drawn_points(tab, ".scene .mark + .mark") == drawn_points(tab, ".wood")[142..203]
}

test "pressing a warning turns the crank to it, and the toy says what's wrong there" {
  tab = open_still()
  enter(tab, "Height", "20")
  expect tab.count(css(".alarm")) == 0
  tab.click(css("li.check-slope button"))
  expect tab.texts(css(".alarm")) == ["Would jam"] and tab.count(css(".roller.stuck")) == 1
}

test "a sudden drop has a hollow that's too tight, and a peak that crosses itself" {
  tab = open_still()
  enter(tab, "Angle", "105")
  expect tab.texts(css("li strong")) == ["80.8°", "6.1 mm", "crosses itself", "19.0 mm"]
  expect tab.has_text(css("li.check-hollow"), "Too tight for the roller at")
  expect tab.count(css(".scene .mark.check-hollow")) == 1
}
