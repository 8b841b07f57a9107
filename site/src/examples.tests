import test_tabs { css, role, wait }
import ./helpers { several }
import ./page_helpers {
  cam_tabs, enter, number_in, open_still, open_with, point, point_count, saved_design, select_cam,
}

with test_tabs

test "every example runs smoothly as it comes" {
  tab = open_still()
  for toy in Toy.all {
    tab.click(toy.title)
    expect tab.is_visible("It runs smoothly.") and tab.is_enabled("Cutting template")
    expect tab.count(css(".scene .{toy.name}")) == 1
    expect tab.texts(css("[aria-current=true] strong")) == [toy.title]
  }
}

test "a stray press on a toy doesn't cost her the design that she's made" {
  tab = open_still()
  enter(tab, "Height", "9")
  tab.click("Bird")
  tab.reload()
  expect point(tab, 2) == "9.0 mm at 55°"
}

test "the selection survives a change to a toy with fewer points" {
  tab = open_still()
  tab.click("Rabbit")
  tab.focus(css("#point-6"))
  tab.click("Hammer")
  expect point_count(tab) == 4 and tab.value("Angle") == "305"
  expect tab.is_checked("Only cranked forward")
}

test "the rabbit rises just as far as the roller does" {
  tab = open_still()
  tab.click("Rabbit")
  resting = number_in(tab, "#roller", "cy")
  tab.type("Crank angle", "125")
  rise = resting - number_in(tab, "#roller", "cy")
  moved = (tab.attribute(css(".mover"), "transform") else "").replace("translate(0 ", "")
  expect rise > 40.0 and (moved.replace(")", "").to_float() else 0.0).is_near(-rise, 1e-6)
}

test "with several cams, a toy leaves the delay, the shared settings and the other cams alone" {
  tab = open_still()
  tab.click("Add cam")
  enter(tab, "Delay", "90")
  tab.click("Hammer")
  expect not tab.is_visible(role(:dialog))
    and saved_design(tab) == several([(:bird, 0), (:hammer, 90)])
  expect [tab.value("Roller diameter"), tab.value("Base radius")] == ["8", "32"]
  expect tab.texts(css(".trouble")) == ["Would jam at 11°–31°"] and tab.is_visible("Use 68 mm")
  tab.click("Only cranked forward")
  expect cam_tabs(tab) == ["Cam 1 runs smoothly", "Cam 2 runs smoothly"]
  for (number, base) in [(1, 22), (2, 32)] {
    select_cam(tab, number)
    expect tab.is_visible("The smallest base radius that works is {base} mm.")
  }

  tab.click("Cutting template")
  expect tab.texts(css(".turning")).count(line => line.ends_with("Never crank it backward.")) == 2
}

test "with several cams, a toy asks only if it would replace something of hers" {
  tab = open_with(several([(:bird, 0), (:bird, 0)]))
  enter(tab, "Base radius", "30")
  select_cam(tab, 2)
  (field, asks) = each(
    ("Height", true),
    ("Roller diameter", true),
    ("Base radius", true),
    ("Delay", false),
    ("Axle diameter", false),
  )

  enter(tab, field, "9")
  hers = saved_design(tab)
  tab.click("Boat")
  expect tab.is_visible(role(:dialog)) == asks
  if asks {
    tab.click("Keep mine")
    expect saved_design(tab) == hers
    tab.click("Boat")
    tab.click("Start again")
  }

  expect saved_design(tab).cams[0] == hers.cams[0] and saved_design(tab).common == hers.common
  expect tab.value("Base radius") == "18" and tab.value("Roller diameter") == "12"
  expect saved_design(tab).cams[1].motion == example(:boat).cams[0].motion
}

test "with one cam, a toy replaces the delay too, and so it asks" {
  tab = open_still()
  enter(tab, "Delay", "90")
  tab.click("Hammer")
  tab.click("Start again")
  expect saved_design(tab) == example(:hammer)
}

test "her answer doesn't replace a cam that another tab has put in place of the one in question" {
  first = open_with(several([(:bird, 0), (:rabbit, 0), (:rabbit, 5)]))
  second = open_still()
  enter(first, "Height", "9")
  first.click("Boat")
  wait(1s)
  second.click("Remove cam")
  wait(1s)
  first.click("Start again")
  expect saved_design(first) == several([(:rabbit, 0), (:rabbit, 5)])
}
