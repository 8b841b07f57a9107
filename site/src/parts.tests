import test_tabs { BrowserTab, css }
import ./fields { Setting }
import ./page_helpers { Hand, enter, open_still, saved_design }

with test_tabs

test "a slider whose touch is interrupted doesn't show a size that hasn't been saved" {
  tab = open_still()
  box = tab.bounding_box("Base radius slider")
  tab.finger_down("Base radius slider", box.width * 0.5, box.height / 2.0)
  tab.finger_move("Base radius slider", box.width * 0.7, box.height / 2.0)
  expect tab.value("Base radius") != "22"
  tab.cancel_touch()
  shown = tab.value("Base radius")
  tab.reload()
  expect tab.value("Base radius") == shown
}

// Where a slider's thumb is in the window when it shows this number.
fn thumb_at(tab: BrowserTab, setting: Setting, number: Int) -> (F64, F64) {
  (box, thumb) = (tab.bounding_box("{setting.label} slider"), 16.0)
  share = F64(number - setting.least) / F64(setting.most - setting.least)
  (box.x + thumb / 2.0 + (box.width - thumb) * share, box.y + box.height / 2.0)
}

// Takes a slider at the first of these numbers, and drags it through the rest.
fn slide(tab: BrowserTab, hand: Hand, setting: Setting, numbers: [Int]) {
  for index, number in numbers {
    (x, y) = thumb_at(tab, setting, number)
    if index == 0 { hand.press(tab, x, y) } else { hand.move(tab, x, y) }
  }

  hand.lift(tab)
}

test "a slider that's brought back to where it began takes the place of a typed size" {
  tab = open_still()
  tab.type("Base radius", "40")
  slide(tab, :finger, :base, [22, 60, 22])
  expect tab.value("Base radius") == "22"
  tab.click("Cutting template")
  expect tab.has_text(css(".details"), "Base radius 22 mm")
  tab.reload()
  expect tab.value("Base radius") == "22"
}

// What the field, the slider and the saved design each have for a setting.
fn three_ways(tab: BrowserTab, setting: Setting) -> List<Text> {
  saved = setting.value_in(saved_design(tab), 0)
  [tab.value(setting.label), tab.value("{setting.label} slider"), "{saved}"]
}

test "wherever a slider is let go, that's what is shown and saved, and it's one step to undo" {
  set_time_limit(120s)
  tab = open_still()
  (hand, comes_back) = (each(Hand.all), each(true, false))
  for setting in Setting.all {
    (least, most) = (setting.least, setting.most)
    enter(tab, setting.label, "{least}")
    typed = "{least + 2}"
    tab.type(setting.label, typed)
    end = if comes_back { least } else { most }
    slide(tab, hand, setting, [least, (least + most) / 2, end])
    expect three_ways(tab, setting) == ["{end}", "{end}", "{end}"]
    tab.press("ctrl+z")
    expect three_ways(tab, setting) == [typed, typed, typed]
  }
}

test "a finger that sets off aslant scrolls the page too, and its slider's value is still kept" {
  tab = open_still()
  tab.resize(390, 800)
  tab.type("Base radius", "40")
  (x, y) = thumb_at(tab, :base, 22)
  Hand.finger.press(tab, x, y)
  Hand.finger.move(tab, x + 40.0, y + 40.0)
  if each(false, true) { tab.press("escape") }
  Hand.finger.move(tab, x, y)
  tab.finger_up()
  expect three_ways(tab, :base) == ["22", "22", "22"]
  enter(tab, "Base radius", "18")
  expect three_ways(tab, :base) == ["18", "18", "18"]
}
