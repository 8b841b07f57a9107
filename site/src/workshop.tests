import codec
import json
import test_tabs { BrowserTab, css, role, wait }
import ./cam { Rig }
import ./design { example }
import ./fields { Setting }
import ./helpers { one_cam, motion_of }
import ./page_helpers {
  dots, enter, open_still, open_with, point, point_count, point_to, pull, settings_shown,
}

with test_tabs

const unreadable = "Your saved design couldn't be read, so this is the bird."

test "a whole drag is one step to undo and redo, and a click is none" {
  tab = open_still()
  pull(tab, (55.0, 12.0), (55.0, 12.0))
  tab.pointer_up()
  expect tab.is_disabled("Undo")
  pull(tab, (290.0, 8.0), (280.0, 15.0))
  point_to(tab, 300.0, 20.0)
  tab.pointer_up()
  tab.press("ctrl+z")
  expect point_count(tab) == 5 and tab.is_disabled("Undo")
  tab.click("Redo")
  expect point(tab, 6) == "20.0 mm at 300°" and tab.is_disabled("Redo")
}

test "starting from another toy can be turned down, or undone" {
  tab = open_still()
  enter(tab, "Height", "9")
  tab.click("Boat")
  tab.click("Keep mine")
  expect point(tab, 2) == "9.0 mm at 55°"
  tab.click("Boat")
  tab.click("Start again")
  expect point(tab, 2) == "16.0 mm at 60°"
  tab.click("Undo")
  expect point(tab, 2) == "9.0 mm at 55°" and tab.count(css(".scene .bird")) == 1
}

// This finds the buttons on the page, so it covers any that's added later. Undo doesn't outlast the
// tab, so it's what is saved that counts.
test "no single press costs her more than one point or one size" {
  set_time_limit(120s)
  motion = motion_of([(0, 1.1), (100, 7.7), (230, 4.4)])
  hers = one_cam(motion, Rig { roller: 15, axle: 7 }, 41)
  tab = open_with(hers)
  tab.resize(1280, 1000)
  for box in tab.bounding_boxes(css("button:enabled")) {
    tab.store(:local, "design", json.encode(hers))
    tab.reload()
    tab.point_at(css("html"), box.x + box.width / 2.0, box.y + box.height / 2.0)
    tab.pointer_down()
    tab.pointer_up()
    kept = json.decode<Design>(tab.stored(:local, "design") else "")
    lost_points = motion.points.count(point => not kept.cams[0].motion.points.has(point))
    (left, had) = (kept.cam(0), hers.cam(0))
    lost_sizes = [left.rig != had.rig, left.base != had.base].count(is_lost => is_lost)
    expect lost_points + lost_sizes <= 1
  }
}

type Ending = lifted | interrupted | escaped | undone

test "however a drag ends, the design that's shown is the one that's saved" {
  tab = open_still()
  target = each([css(".plot")] + Setting.all.map(setting => "{setting.label} slider"))
  box = tab.bounding_box(target)
  untouched = (dots(tab), settings_shown(tab))
  tab.finger_down(target, box.width * 0.7, box.height / 2.0)
  tab.finger_move(target, box.width * 0.85, box.height / 2.0)
  expect (dots(tab), settings_shown(tab)) != untouched
  ending = each(Ending.all)
  if ending == :escaped { tab.press("escape") }
  if ending == :undone { tab.press("ctrl+z") }
  if ending == :interrupted { tab.cancel_touch() } else { tab.finger_up() }
  shown = (dots(tab), settings_shown(tab))
  expect (shown == untouched) == (ending != :lifted)
  tab.reload()
  expect (dots(tab), settings_shown(tab)) == shown
}

test "the design is still there after a reload" {
  tab = open_still()
  tab.click("Hammer")
  enter(tab, "Height", "9.3")
  tab.type("Roller diameter slider", "10")
  tab.reload()
  expect point(tab, 2) == "9.3 mm at 240°" and tab.value("Roller diameter") == "10"
  expect tab.is_checked("Only cranked forward")
}

test "a saved design that breaks the rules isn't used" {
  tab = open_still()
  enter(tab, "Height", "9")
  good = tab.stored(:local, "design") else panic("nothing was saved")
  for (from, to) in [(":55", ":109"), (":22", ":0"), (":9", ":31")] {
    tab.store(:local, "design", good.replace(from, to))
    tab.reload()
    expect point(tab, 2) == "12.0 mm at 55°"
  }
}

test "a damaged design is reported at each visit, until she changes something" {
  tab = open_still()
  expect not tab.is_visible(unreadable)
  tab.store(:local, "design", `{"toy":"bird"`)
  for _ in 0..2 {
    tab.reload()
    wait(1m)
    expect tab.is_visible(unreadable) and point(tab, 2) == "12.0 mm at 55°"
  }

  enter(tab, "Height", "9")
  wait(1s)
  expect not tab.is_visible(unreadable)
  tab.reload()
  expect not tab.is_visible(unreadable) and point(tab, 2) == "9.0 mm at 55°"
}

type Arrival = visit | link | other_tab

test "whatever is wrong with what's saved, and however she comes to it, she's told and it's kept" {
  set_time_limit(120s)
  good = json.encode(example(:hammer))
  rules_broken = [("hammer", "duck"), (":240", ":273"), (":32", ":0")].map(
    ((from, to)) => good.replace(from, to)
  )
  arrival = each(Arrival.all)
  saved_text: Text = each(rules_broken + ["", "null", "\{}", good[..good.size - 1], good])
  tab = open_still()
  tab.store(:local, "design", saved_text)
  match arrival {
    :visit => tab.reload()
    :link => tab.visit("/#{codec.base64_url(good)}")
    :other_tab => wait(1s)
  }

  expect tab.is_visible(unreadable) == (saved_text != good)
  expect tab.stored(:local, "design") == saved_text
  if arrival == :link and saved_text != good {
    tab.click("Open it")
    wait(1s)
    expect tab.stored(:local, "design") == good and not tab.is_visible(unreadable)
  }
}

test "nothing that leaves the design as it is touches what couldn't be read" {
  tab = open_still()
  tab.store(:local, "design", "damaged")
  tab.reload()
  pull(tab, (290.0, 0.5), (300.0, 0.5))
  tab.pointer_up()
  pull(tab, (55.0, 12.0), (65.0, 20.0))
  tab.press("escape")
  tab.pointer_up()
  tab.press("ctrl+z")
  enter(tab, "Height", "12")
  tab.type("Crank angle", "90")
  for button in ["Bird", "Copy link", "Cutting template", "Download SVG", "Close"] {
    tab.click(button)
  }

  expect tab.stored(:local, "design") == "damaged" and tab.is_visible(unreadable)
}

test "the report of damage isn't printed, and goes with the bird even if nothing can be saved" {
  tab = open_still()
  tab.store(:local, "design", "damaged")
  tab.reload()
  tab.click("Cutting template")
  expect tab.is_visible(unreadable)
  tab.set_printing(true)
  expect not tab.is_visible(unreadable)
  tab.set_printing(false)
  tab.click("Close")
  tab.set_storage_full(true)
  tab.click("Boat")
  wait(1s)
  expect point(tab, 2) == "16.0 mm at 60°" and not tab.is_visible(unreadable)
}

test "the page goes on working when nothing can be saved" {
  tab = open_still()
  tab.set_storage_full(true)
  enter(tab, "Height", "9")
  expect point(tab, 2) == "9.0 mm at 55°"
}

test "a change in another tab ends this one's history, and withdraws a template that it spoils" {
  (first, second) = (open_still(), open_still())
  enter(first, "Height", "9")
  first.click("Cutting template")
  enter(second, "Angle", "105")
  wait(1s)
  expect not first.is_visible(role(:dialog)) and first.is_disabled("Undo")
  second.click("Undo")
  wait(1s)
  expect point(first, 2) == "9.0 mm at 55°" and not first.is_visible(role(:dialog))
}
