// The verdict, the suggested size, and why a cam has no template. report.tests has the checks.
import test_tabs { css }
import ./cam
import ./helpers { all_four, motion_of, narrow_lobe, necked_lobe, one_cam, usual_rig }
import ./page_helpers {
  cam_tabs, drawn_points, enter, open_still, open_with, point_to, pull, saved_design, select_cam,
  verdict,
}

with test_tabs

// The sizes here were worked out apart from this program, from the textbook formulas.
test "the suggested size passes, and one millimeter less doesn't" {
  tab = open_still()
  expect verdict(tab) == ["It runs smoothly.", "The smallest base radius that works is 22 mm."]
  expect tab.count(css(".verdict button")) == 0
  enter(tab, "Height", "20")
  expect verdict(tab) == ["It won't run smoothly.", "The smallest base radius that works is 40 mm."]
  tab.click("Use 40 mm")
  expect tab.value("Base radius") == "40" and drawn_points(tab, ".wood")[0] == (0.0, -40.0)
  expect verdict(tab)[0] == "It runs smoothly." and tab.count(css(".mark")) == 0
  tab.type("Base radius slider", "39")
  expect verdict(tab)[0] == "It won't run smoothly." and tab.count(css(".plot .mark")) == 2
}

test "a cam whose only fault is a tight hollow isn't said to run smoothly" {
  tab = open_still()
  tab.click("Hammer")
  enter(tab, "Base radius", "31")
  expect tab.texts(css(".trouble")) == ["Too tight for the roller at 305°"]
  expect verdict(tab) == ["It won't run smoothly.", "The smallest base radius that works is 32 mm."]
  expect tab.count(css(".verdict.bad")) == 1
  tab.click("Use 32 mm")
  expect verdict(tab)[0] == "It runs smoothly." and tab.count(css(".verdict.bad")) == 0
}

test "a cam that's larger than it needs to be is offered a smaller size" {
  tab = open_still()
  enter(tab, "Slope limit", "40")
  expect verdict(tab)[0] == "It runs smoothly." and tab.is_visible("Use 13 mm")
}

test "a quick fall needs a smaller cam once it's only cranked forward" {
  tab = open_still()
  tab.focus(css("#point-4"))
  enter(tab, "Angle", "190")
  expect tab.is_visible("Use 60 mm")
  tab.click("Only cranked forward")
  expect tab.is_visible("Use 39 mm")
}

test "when no size works, it says what to change" {
  tab = open_still()
  enter(tab, "Angle", "105")
  expect verdict(tab)[0] == "There's no template, since a peak is too sharp."
  expect verdict(tab)[1].starts_with("No base radius up to 150 mm works.")
  expect tab.count(css(".verdict button")) == 0
}

test "the verdict, the suggestion and the offer of a template follow a drag before it's let go" {
  tab = open_still()
  pull(tab, (55.0, 12.0), (55.0, 20.0))
  expect tab.is_visible("It won't run smoothly.") and tab.is_visible("Use 40 mm")
  expect tab.is_enabled("Cutting template")
  point_to(tab, 105.0, 20.0)
  expect tab.is_disabled("Cutting template")
  tab.press("escape")
  expect tab.is_visible("It runs smoothly.") and tab.is_enabled("Cutting template")
}

test "a self-crossing outline can't be opened as a template, or printed from the page" {
  tab = open_still()
  enter(tab, "Roller diameter", "40")
  enter(tab, "Base radius", "8")
  expect tab.is_visible("crosses itself") and tab.is_disabled("Cutting template")
  expect tab.is_visible("There's no template, since a peak is too sharp.")
  tab.set_printing(true)
  expect not tab.is_visible(css(".scene")) and tab.is_visible(css(".print-hint"))
  tab.set_printing(false)
  tab.click("Use 21 mm")
  expect tab.is_enabled("Cutting template")
}

test "a lobe that crosses itself at the neck has no template, and the page says why" {
  tab = open_with(one_cam(necked_lobe(), usual_rig(roller: 9, axle: 3), 8))

  expect tab.texts(css(".check-peak strong")) == ["1.3 mm"]
  expect tab.is_visible("There's no template, since the outline crosses itself.")
  expect tab.is_disabled("Cutting template")
  for base in ["9", "14"] {
    enter(tab, "Base radius", base)
    expect tab.is_visible("There's no template, since a lobe is too thin.")
  }

  enter(tab, "Base radius", "15")
  expect tab.is_enabled("Cutting template")
}

test "a lobe that would fall off has no template, and the page says why" {
  rig = usual_rig(roller: 7, axle: 3)
  tab = open_with(one_cam(narrow_lobe(), rig, 6))
  for base in ["6", "11"] {
    enter(tab, "Base radius", base)
    expect tab.is_disabled("Cutting template")
    expect tab.is_visible("There's no template, since a lobe is too thin.")
  }

  enter(tab, "Base radius", "12")
  expect tab.is_enabled("Cutting template") and tab.is_visible("It won't run smoothly.")
  expect tab.has_text(css(".verdict"), "No base radius up to 150 mm works.")
}

test "a cam with too little wood round its axle has no template, and the page says why" {
  tab = open_with(one_cam(motion_of([(0, 0.0)]), usual_rig(), 6))
  expect tab.is_visible("There's no template, since the axle leaves too little wood.")
  expect tab.is_disabled("Cutting template")
  tab.click("Use 7 mm")
  expect tab.is_enabled("Cutting template")
}

test "there's no template unless every cam can be cut, and the page names the first that can't" {
  var design = all_four()
  (design.cams[1].roller, design.cams[1].base, design.cams[3].base) = (40, 7, 5)
  tab = open_with(design)
  expect tab.is_visible("It runs smoothly.") and tab.is_disabled("Cutting template")
  expect tab.texts(css(".alert")) == ["Cam 2 has no template, since a peak is too sharp."]
}

test "each tab says how its cam stands, and the verdict names the first that can't be cut" {
  var design = all_four()
  (design.cams[0].base, design.cams[2].base, design.cams[3].base) = (18, 9, 2)
  tab = open_with(design)
  expect cam_tabs(tab)
    == ["Cam 1 has warnings", "Cam 2 runs smoothly", "Cam 3 runs smoothly", "Cam 4 can't be cut"]
  enter(tab, "Axle diameter", "12")
  expect cam_tabs(tab)[2] == "Cam 3 can't be cut"
  for number in 1..=4 {
    select_cam(tab, number)
    expect tab.is_visible("Cam 3 has no template, since the axle leaves too little wood.")
  }

  expect tab.texts(css(".verdict strong")) == ["This cam can't be cut, since a peak is too sharp."]
}

test "a shared axle can cost another cam its template, until that cam takes its suggestion" {
  tab = open_still()
  tab.click("Add cam")
  tab.click("Boat")
  enter(tab, "Base radius", "9")
  select_cam(tab, 1)
  enter(tab, "Axle diameter", "12")
  expect tab.is_visible("It runs smoothly.") and tab.is_disabled("Cutting template")
  expect tab.is_visible("Cam 2 has no template, since the axle leaves too little wood.")
  tab.set_printing(true)
  expect not tab.is_visible(css(".sheet, .scene")) and tab.is_visible(css(".print-hint"))
  tab.set_printing(false)
  select_cam(tab, 2)
  tab.click("Use 10 mm")
  expect saved_design(tab).cams.map(plan => Int(plan.base)) == [22, 10]
  expect tab.is_enabled("Cutting template") and not tab.has_text(css("main"), "no template")
}
