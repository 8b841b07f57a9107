import test_tabs { role, wait }
import ./helpers { all_four, several }
import ./page_helpers {
  enter, open_still, open_with, point, point_count, point_to, pull, select_cam, selected_cam,
}

with test_tabs

test "a whole drag is one step to undo and redo, and a click is none" {
  tab = open_still()
  pull(tab, (55.0, 12.0), (55.0, 12.0))
  tab.pointer_up()
  expect tab.is_disabled("Undo")
  pull(tab, (290.0, 8.0), (280.0, 15.0))
  point_to(tab, 300.0, 20.0)
  tab.pointer_up()
  tab.press("ctrl+z")
  expect point_count(tab) == 5 and tab.is_disabled("Undo")
  tab.click("Redo")
  expect point(tab, 6) == "20.0 mm at 300°" and tab.is_disabled("Redo")
}

test "Undo selects the very cam that was removed, though its neighbors are just like it" {
  tab = open_with(several([(:bird, 0), (:bird, 0), (:bird, 0)]))
  number = each(1..4)
  select_cam(tab, number)
  tab.click("Remove cam")
  select_cam(tab, if number == 1 { 2 } else { 1 })
  tab.click("Undo")
  expect selected_cam(tab) == number
}

test "undoing or redoing a shared setting leaves the selection alone" {
  tab = open_with(all_four())
  enter(tab, "Axle diameter", "8")
  select_cam(tab, 3)
  for (button, axle) in [("Undo", "6"), ("Redo", "8")] {
    expect tab.value("Axle diameter") != axle
    tab.click(button)
    expect selected_cam(tab) == 3 and tab.value("Axle diameter") == axle
  }
}

test "a change in another tab ends this one's history, and withdraws a template that it spoils" {
  (first, second) = (open_still(), open_still())
  enter(first, "Height", "9")
  first.click("Cutting template")
  enter(second, "Angle", "105")
  wait(1s)
  expect not first.is_visible(role(:dialog)) and first.is_disabled("Undo")
  second.click("Undo")
  wait(1s)
  expect point(first, 2) == "9.0 mm at 55°" and not first.is_visible(role(:dialog))
}
