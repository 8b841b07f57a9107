// What a toy replaces, and when it asks. A link's question is in sharing.tests.
import json
import test_tabs { css, role, wait }
import ./helpers { motion_of, one_cam, several, usual_rig }
import ./page_helpers { cam_tabs, enter, open_still, open_with, point, saved_design, select_cam }

with test_tabs

test "starting from another toy can be turned down, or undone" {
  tab = open_still()
  enter(tab, "Height", "9")
  tab.click("Boat")
  tab.click("Keep mine")
  expect point(tab, 2) == "9.0 mm at 55°"
  tab.click("Boat")
  tab.click("Start again")
  expect point(tab, 2) == "16.0 mm at 60°"
  tab.click("Undo")
  expect point(tab, 2) == "9.0 mm at 55°" and tab.count(css(".scene .bird")) == 1
}

test "a stray press on a toy doesn't cost her the design that she's made" {
  tab = open_still()
  enter(tab, "Height", "9")
  tab.click("Bird")
  tab.reload()
  expect point(tab, 2) == "9.0 mm at 55°"
}

// This finds the buttons on the page, so it covers any that's added later. Undo doesn't outlast the
// tab, so it's what is saved that counts.
test "no single press costs her more than one point or one size" {
  set_time_limit(120s)
  motion = motion_of([(0, 1.1), (100, 7.7), (230, 4.4)])
  hers = one_cam(motion, usual_rig(roller: 15, axle: 7), 41)
  tab = open_with(hers)
  tab.resize(1280, 1000)
  for box in tab.bounding_boxes(css("button:enabled")) {
    tab.store(:local, "design", json.encode(hers))
    tab.reload()
    tab.point_at(css("html"), box.x + box.width / 2.0, box.y + box.height / 2.0)
    tab.pointer_down()
    tab.pointer_up()
    kept = json.decode<Design>(tab.stored(:local, "design") else "")
    lost_points = motion.points.count(point => not kept.cams[0].motion.points.has(point))
    (left, had) = (kept.cam(0), hers.cam(0))
    lost_sizes = [left.rig != had.rig, left.base != had.base].count(is_lost => is_lost)
    expect lost_points + lost_sizes <= 1
  }
}

test "with several cams, a toy leaves the delay, the shared settings and the other cams alone" {
  tab = open_still()
  tab.click("Add cam")
  enter(tab, "Delay", "90")
  tab.click("Hammer")
  expect not tab.is_visible(role(:dialog))
    and saved_design(tab) == several([(:bird, 0), (:hammer, 90)])
  expect [tab.value("Roller diameter"), tab.value("Base radius")] == ["8", "32"]
  expect tab.texts(css(".trouble")) == ["Would jam at 11°–31°"] and tab.is_visible("Use 68 mm")
  tab.click("Only cranked forward")
  expect cam_tabs(tab) == ["Cam 1 runs smoothly", "Cam 2 runs smoothly"]
  for (number, base) in [(1, 22), (2, 32)] {
    select_cam(tab, number)
    expect tab.is_visible("The smallest base radius that works is {base} mm.")
  }

  tab.click("Cutting template")
  expect tab.texts(css(".turning")).count(line => line.ends_with("Never crank it backward.")) == 2
}

test "with several cams, a toy asks only if it would replace something of hers" {
  tab = open_with(several([(:bird, 0), (:bird, 0)]))
  enter(tab, "Base radius", "30")
  select_cam(tab, 2)
  (field, asks) = each(
    ("Height", true),
    ("Roller diameter", true),
    ("Base radius", true),
    ("Delay", false),
    ("Axle diameter", false),
  )

  enter(tab, field, "9")
  hers = saved_design(tab)
  tab.click("Boat")
  expect tab.is_visible(role(:dialog)) == asks
  if asks {
    tab.click("Keep mine")
    expect saved_design(tab) == hers
    tab.click("Boat")
    tab.click("Start again")
  }

  expect saved_design(tab).cams[0] == hers.cams[0] and saved_design(tab).common == hers.common
  expect tab.value("Base radius") == "18" and tab.value("Roller diameter") == "12"
  expect saved_design(tab).cams[1].motion == example(:boat).cams[0].motion
}

test "with one cam, a toy replaces the delay too, and so it asks" {
  tab = open_still()
  enter(tab, "Delay", "90")
  tab.click("Hammer")
  tab.click("Start again")
  expect saved_design(tab) == example(:hammer)
}

test "her answer doesn't replace a cam that another tab has put in place of the one in question" {
  first = open_with(several([(:bird, 0), (:rabbit, 0), (:rabbit, 5)]))
  second = open_still()
  enter(first, "Height", "9")
  first.click("Boat")
  wait(1s)
  second.click("Remove cam")
  wait(1s)
  first.click("Start again")
  expect saved_design(first) == several([(:rabbit, 0), (:rabbit, 5)])
}
