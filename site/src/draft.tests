import test_tabs { css }
import ./design { example }
import ./fields { Setting }
import ./helpers { several }
import ./page_helpers {
  dots, on_graph, open_still, open_with, point, saved_design, select_cam, settings_shown,
}

with test_tabs

type Ending = lifted | interrupted | escaped | undone

test "however a drag ends, the design that's shown is the one that's saved" {
  tab = open_still()
  target = each([css(".plot")] + Setting.all.map(setting => "{setting.label} slider"))
  box = tab.bounding_box(target)
  untouched = (dots(tab), settings_shown(tab))
  tab.finger_down(target, box.width * 0.7, box.height / 2.0)
  tab.finger_move(target, box.width * 0.85, box.height / 2.0)
  expect (dots(tab), settings_shown(tab)) != untouched
  ending = each(Ending.all)
  if ending == :escaped { tab.press("escape") }
  if ending == :undone { tab.press("ctrl+z") }
  if ending == :interrupted { tab.cancel_touch() } else { tab.finger_up() }
  at_end = (dots(tab), settings_shown(tab))
  expect (at_end == untouched) == (ending != :lifted)
  tab.reload()
  expect (dots(tab), settings_shown(tab)) == at_end
}

test "a drag never reaches a cam that's selected while the finger is still down" {
  tab = open_with(several([(:bird, 0), (:boat, 0)]))
  (x, y) = on_graph(tab, 55.0, 12.0)
  tab.finger_down(css(".plot"), x, y)
  tab.finger_move(css(".plot"), x, on_graph(tab, 55.0, 20.0).1)
  tab.fire_event(css("[role=tab]:last-child"), "click")

  // A slider that's being tried out has a draft of its own.
  if each(false, true) { tab.fire_event("Base radius slider", "input") }
  tab.finger_move(css(".plot"), x, on_graph(tab, 55.0, 25.0).1)
  tab.finger_up()
  expect saved_design(tab).cams[1] == example(:boat).cams[0]
  select_cam(tab, 1)
  expect point(tab, 2) == "20.0 mm at 55°"
}
