import sha256
import test_tabs { BrowserTab, css, open_tab }
import ./design { example }
import ./helpers { all_four, at_base, one_cam, usual_rig }
import ./page_helpers {
  cam_tabs, copied_link, downloaded, enter, open_still, open_with, point, saved_design, select_cam,
  selected_cam,
}

with test_tabs

// The toy's motor is running, and every frame of it would cost the test time.
fn open_in(address: Str, browser: Str) -> BrowserTab {
  tab = open_tab(address, browser: browser)
  tab.set_frame_rate(2)
  tab
}

test "a link opens its design for a friend, but asks before it replaces her own" {
  set_time_limit(120s)
  mine = open_in("/", "mine")
  mine.click("Rabbit")
  enter(mine, "Height", "3.3")
  link = copied_link(mine)

  hers = open_in("/", "friend")
  enter(hers, "Height", "9")
  hers.visit(link)
  hers.click("Keep mine")
  expect point(hers, 2) == "9.0 mm at 55°"
  hers.visit(link)
  hers.click("Open it")
  expect point(hers, 2) == "3.3 mm at 50°" and hers.value("Base radius") == "26"
  hers.click("Undo")
  expect point(hers, 2) == "9.0 mm at 55°"

  his = open_in(link, "another friend")
  expect point(his, 2) == "3.3 mm at 50°"
  enter(his, "Height", "4")
  his.reload()
  expect point(his, 2) == "4.0 mm at 50°"
}

test "a damaged link leaves the design alone, and says so" {
  tab = open_in("/#eyJ0b3kiOiJyYWJ", "mine")
  expect tab.is_visible("That link is damaged, so your own design is still here.")
  expect point(tab, 2) == "12.0 mm at 55°"
}

test "four cams come back after a reload, and from a link" {
  tab = open_still()
  tab.click("Only cranked forward")
  for (toy, delay) in [("Rabbit", "90"), ("Boat", "180"), ("Hammer", "270")] {
    tab.click("Add cam")
    tab.click(toy)
    enter(tab, "Delay", delay)
  }

  tab.reload()
  select_cam(tab, 4)
  expect saved_design(tab) == all_four() and tab.value("Delay") == "270"
  link = copied_link(tab)
  expect saved_design(open_in(link, "friend")) == all_four()

  // Undo goes to the one cam that the link changed.
  enter(tab, "Delay", "1")
  tab.visit(link)
  tab.click("Open it")
  expect selected_cam(tab) == 1 and saved_design(tab) == all_four()
  tab.click("Undo")
  expect selected_cam(tab) == 4 and tab.value("Delay") == "1"
}

const from_before_several_cams = `{"toy":"bird","motion":{"points":[{"angle":0,"height":0.0},{"angle":55,"height":12.0},{"angle":110,"height":0.0},{"angle":165,"height":12.0},{"angle":220,"height":0.0}]},"rig":{"roller":12,"axle":6,"slope_limit":30,"is_one_way":false},"base":18}`

test "a save or a link from before there were several cams opens as it did" {
  tab = open_still()
  is_link = each(false, true)
  if is_link {
    tab.visit("/#{codec.base64_url(from_before_several_cams)}")
  } else {
    tab.store(:local, "design", from_before_several_cams)
    tab.reload()
  }

  expect tab.count(css(".toast")) == 0 and cam_tabs(tab).size == 1
  expect tab.value("Delay") == "0" and tab.is_disabled("Remove cam")
  expect tab.texts(css(".trouble")) == ["Would jam at 16°–32°, 78°–94°, 126°–142° and 188°–204°"]
  tab.click("Cutting template")
  file = downloaded(tab)
  expect file.contains(`<circle stroke="red" r="3"/>`)

  // This is the hash of the red outline in the file that the page gave then.
  outline = (file.cut_text(`<path stroke="red" d="`).1 else "").cut('"').0
  expect codec.hex(sha256.sha256(outline)).starts_with("aef1fee7a4983e8032f05185")
}

test "an old link keeps each of its settings" {
  settings = `"roller":9,"axle":7,"slope_limit":41,"is_one_way":true},"base":33}`
  old_text = from_before_several_cams.cut_text(`"roller"`).0.replace("bird", "boat") + settings
  rig = usual_rig(roller: 9, axle: 7, slope_limit: 41, is_one_way: true)
  expect design_in(codec.base64_url(old_text))
    == one_cam(example(:bird).cams[0].motion, rig, 33, toy: :boat)
}

test "an old link that leaves out its settings gets those that it always did" {
  old_text = from_before_several_cams.cut_text(`"roller"`).0 + `},"base":18}`
  expect design_in(codec.base64_url(old_text)) == at_base(:bird, 18)
}

// A link to this many birds, each with this delay.
fn link_to(count: Size, delay: Int) -> Text {
  whole = json.encode(example(:bird))
  cam = (whole.cut_text(`"cams":[`).1 else "").cut_text(`],"common"`).0
  delayed = cam.replace(`"delay":0`, "\"delay\":{delay}")
  codec.base64_url(whole.replace(cam, List.filled(count, delayed).join(",")))
}

test "a link with no cams, with five or with a delay that's out of range is damaged" {
  expect design_in(link_to(4, 359))?.cams.map(cam => Int(cam.delay)) == [359, 359, 359, 359]
  (count, delay) = each((0, 0), (5, 0), (1, 360), (1, -1))
  tab = open_with(at_base(:hammer, 40))
  tab.visit("/#{link_to(count, delay)}")
  expect tab.is_visible("That link is damaged, so your own design is still here.")
  expect tab.stored(:local, "design") == json.encode(at_base(:hammer, 40))
}
