// The dialog, and that the sheets and the file that it offers agree.
import test_tabs { css, role, wait }
import ./design { example }
import ./helpers { all_four, at_base, narrow_lobe, one_cam, several, usual_rig }
import ./page_helpers {
  downloaded, drawn_points, enter, number_in, open_still, open_template, open_with, select_cam,
}

with test_tabs

test "the template has the design's outline and hole, and the file has the same" {
  tab = open_still()
  enter(tab, "Axle diameter", "8")
  tab.click("Cutting template")
  outline = drawn_points(tab, ".edge")
  expect outline.size == 720 and outline[0] == (0.0, -22.0) and outline[110] == (-27.851, -19.502)
  expect number_in(tab, ".hole", "r") == 4.0
  expect tab.texts(css(".details")) == [
    "Base radius 22 mm · Roller diameter 12 mm · Axle diameter 8 mm · Travel 12.0 mm · Delay 0°",
  ]
  expect tab.count(css(".caution, .alert")) == 0

  tab.click("Download SVG")
  [file] = tab.downloads() else panic("there should be one download")
  expect file.name == "cam-22mm.svg" and file.text().contains(`r="4"`)
  expect file.text().contains(tab.attribute(css(".edge"), "d") else panic("no outline"))
  tab.click("Close")
  expect not tab.is_visible(role(:dialog))
}

test "the template says which way the cam turns, and which parts it's cut for" {
  tab = open_still()
  tab.click("Cutting template")
  expect tab.attribute(css(".arrow"), "d") == "M 0 -12.5 A 12.5 12.5 0 0 1 12.5 0"
  expect tab.has_text(css("dialog ol"), "Drill the 6 mm hole")
  expect tab.has_text(css("dialog ol"), "Fit a 12 mm roller")
  expect not tab.has_text(css(".sheet"), "Never crank it backward.")
  tab.click("Close")
  tab.click("Hammer")
  tab.click("Cutting template")
  expect tab.has_text(css(".sheet"), "Never crank it backward.")
}

fn description_in(file: Str) -> List<Text> {
  rest = file.cut_text("<desc>").1 else panic("it has no description")
  rest.cut_text("</desc>").0.lines().map(line => "{line}")
}

test "the file's description gives the sizes, the warning and what the colors mean" {
  expect description_in(downloaded(open_template(at_base(:bird, 18)))) == [
    "Base radius 18 mm · Roller diameter 12 mm · Axle diameter 6 mm · Travel 12.0 mm · Delay 0°",
    "Warning: Would jam at 16°–32°, 78°–94°, 126°–142° and 188°–204°",
    "The cam turns as the arrow shows, with the roller straight above the axle.",
    "Red is cut and blue is engraved.",
  ]
}

test "the page, the sheet and the file all warn at the crank's angles" {
  tab = open_with(at_base(:bird, 18))
  for (typed, delay, warning) in [
    ("90", 90, "Would jam at 106°–122°, 168°–184°, 216°–232° and 278°–294°"),
    ("-90", 270, "Would jam at 0°–4°, 36°–52°, 98°–114° and 2 more places"),
  ] {
    enter(tab, "Delay", typed)
    expect tab.value("Delay") == "{delay}" and tab.texts(css(".trouble")) == [warning]
    expect tab.texts(css(".check-slope strong")) == ["32.6°"] and tab.is_visible("Use 22 mm")
    tab.click("Cutting template")
    lines = description_in(downloaded(tab))
    expect lines[0].ends_with(" · Delay {delay}°") and lines[1] == "Warning: {warning}"
    expect tab.texts(css(".details, .caution")) == lines[..2]
    tab.click("Close")
  }
}

test "the file gives every warning that the sheet gives, and no other" {
  (bird, hammer) = (example(:bird), example(:hammer))
  lobe = one_cam(narrow_lobe(), usual_rig(roller: 7, axle: 3), 12)

  // A template can have a jam, a tight hollow, both or neither.
  (design, count) = each(
    (bird, 0),
    (hammer, 0),
    (at_base(:bird, 18), 1),
    (at_base(:hammer, 31), 1),
    (lobe, 2),
    (one_cam(narrow_lobe(), usual_rig(roller: 7, axle: 3, is_one_way: true), 12), 2),
  )

  tab = open_template(design)
  lines = description_in(downloaded(tab))
  expect lines[..lines.size - 1] == tab.texts(css(".details, .caution, .turning"))
  expect lines.count(line => line.contains("Warning")) == count
  expect lines.any(line => line.contains("Never crank it backward.")) == design.common.is_one_way
}

test "the file's description gives each cam's own sizes, delay and warnings" {
  tab = open_template(several([(:bird, 0), (:hammer, 90)]))
  expect description_in(downloaded(tab)) == [
    "Cam 1 of 2",
    "Base radius 22 mm · Roller diameter 12 mm · Axle diameter 6 mm · Travel 12.0 mm · Delay 0°",
    "The cam turns as the arrow shows, with the roller straight above the axle.",
    "Cam 2 of 2",
    "Base radius 32 mm · Roller diameter 8 mm · Axle diameter 6 mm · Travel 16.0 mm · Delay 90°",
    "Warning: Would jam at 11°–31°",
    "The cam turns as the arrow shows, with the roller straight above the axle.",
    "Glue the cams onto the axle in order, all facing the same way, with their 0° marks in line.",
    "Red is cut and blue is engraved.",
  ]

  expect tab.downloads().map(file => file.name) == ["cams-22-32mm.svg"]
}

test "each cam starts a new sheet, with its own heading, sizes, warnings, outline and number" {
  tab = open_template(several([(:bird, 0), (:hammer, 90)]))
  lines = description_in(downloaded(tab))
  expect tab.texts(css(".title, .details, .caution, .turning")) == lines[..lines.size - 2]
  expect tab.texts(css(".sheets:last-child .caution")) == ["Warning: Would jam at 11°–31°"]
  expect tab.texts(css(".alert")) == ["Cam 2: Would jam at 11°–31°."]

  // The file has a group for each cam.
  groups = tab.downloads()[0].text().split_text("<g ").list()
  for number in 1..=2 {
    for part in [".edge", ".zero", ".digit"] {
      path = tab.attribute(css(".sheets:nth-child({number}) {part}"), "d") else panic("no path")
      expect groups[number].contains("d=\"{path}\"")
    }
  }
}

test "the instructions give each cam's plywood and roller, and say to line up the marks" {
  tab = open_template(several([(:bird, 0), (:bird, 90), (:hammer, 0)]))
  expect tab.texts(css("dialog ul li")) == [
    "Cam 1: 53 × 59 mm", "Cam 2: 59 × 53 mm", "Cam 3: 87 × 79 mm", "Cam 1: 12 mm roller",
    "Cam 2: 12 mm roller", "Cam 3: 8 mm roller",
  ]

  expect tab.has_text(css("dialog ol"), "with their 0° marks in line")
}

test "an open template follows another tab's cams, and closes if any of them is spoiled" {
  (first, second) = (open_with(all_four()), open_still())
  first.click("Cutting template")
  select_cam(second, 4)
  second.click("Remove cam")
  wait(1s)
  expect first.texts(css(".title")) == ["Cam 1 of 3", "Cam 2 of 3", "Cam 3 of 3"]
  enter(second, "Base radius", "1")
  wait(1s)
  expect not first.is_visible(role(:dialog)) and first.is_disabled("Cutting template")
}
