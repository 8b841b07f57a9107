import test_tabs { BrowserTab, css, role, wait }
import vectors { Vec2, vec2 }
import ./cam { Rig }
import ./design { example }
import ./helpers { all_four, several, at_base, one_cam, motion_of, narrow_lobe }
import ./page_helpers {
  downloaded, drawn_points, enter, middle_of, number_in, open_still, open_template, open_with,
  select_cam,
}

with test_tabs

test "the template has the design's outline and hole, and the file has the same" {
  tab = open_still()
  enter(tab, "Axle diameter", "8")
  tab.click("Cutting template")
  outline = drawn_points(tab, ".edge")
  expect outline.size == 720 and outline[0] == (0.0, -22.0) and outline[110] == (-27.851, -19.502)
  expect number_in(tab, ".hole", "r") == 4.0
  expect tab.texts(css(".details")) == [
    "Base radius 22 mm · Roller diameter 12 mm · Axle diameter 8 mm · Travel 12.0 mm · Delay 0°",
  ]
  expect tab.count(css(".caution, .alert")) == 0

  tab.click("Download SVG")
  [file] = tab.downloads() else panic("there should be one download")
  expect file.name == "cam-22mm.svg" and file.text().contains(`r="4"`)
  expect file.text().contains(tab.attribute(css(".edge"), "d") else panic("no outline"))
  tab.click("Close")
  expect not tab.is_visible(role(:dialog))
}

test "it prints at its true size, with nothing else on the page" {
  tab = open_still()
  enter(tab, "Base radius", "40")
  tab.click("Cutting template")
  blank = tab.texts(css("dialog li strong"))
  tab.set_printing(true)
  pixels = 96.0 / 25.4
  expect tab.bounding_box(css(".gauge")).width.is_near(100.0 * pixels, 1.0)
  box = tab.bounding_box(css(".edge"))
  (width, height) = (box.width / pixels, box.height / pixels)
  [wide, _, tall, _] =
    blank[0].words().list().map(word => word.to_float() else 0.0) else panic("no size")
  expect 80.0 < width <= wide < width + 2.0 and 80.0 < height <= tall < height + 2.0
  expect not tab.is_visible("Print") and not tab.is_visible(css(".scene, .print-hint"))
}

test "a cam that would jam is offered with its warning on the sheet" {
  tab = open_still()
  enter(tab, "Height", "20")
  tab.click("Cutting template")
  expect tab.texts(css(".caution")) == ["Warning: Would jam at 9°–39° and 71°–101°"]
  expect tab.texts(css(".alert")) == ["Would jam at 9°–39° and 71°–101°."]
}

test "a tight hollow is warned of on the sheet, alone or beside a jam" {
  tab = open_template(at_base(:hammer, 31))
  expect tab.texts(css(".caution")) == ["Warning: Too tight for the roller at 305°"]
  expect tab.texts(css(".alert")) == ["Too tight for the roller at 305°."]
  tab.click("Close")
  tab.click("Only cranked forward")
  tab.click("Cutting template")
  expect tab.texts(css(".caution"))
    == ["Warning: Would jam at 281°–301°", "Warning: Too tight for the roller at 305°"]
  expect tab.texts(css(".alert"))
    == ["Would jam at 281°–301°.", "Too tight for the roller at 305°."]

  // The second warning is printed below the first, and above the drawing.
  tab.set_printing(true)
  [first, second] = tab.bounding_boxes(css(".caution")) else panic("there should be two")
  expect not first.overlaps(second) and not second.overlaps(tab.bounding_box(css("rect.guide")))
}

test "a large cam is spread over sheets that meet edge to edge" {
  tab = open_still()
  enter(tab, "Base radius", "120")
  tab.click("Cutting template")
  corners = [1, 2, 3, 4].map(number => {
    view_box = tab.attribute(css(".sheet:nth-child({number}) .window"), "viewBox") else ""
    view_box.words().list().filter_map(word => word.to_int())
  })

  (left, top) = (corners[0][0], corners[0][1])
  expect corners[1] == [left + 180, top, 180, 190] and corners[2] == [left, top + 190, 180, 190]
  expect corners[3] == [left + 180, top + 190, 180, 190] and tab.count(css(".sheet")) == 4
  expect tab.has_text(css("dialog ol"), "tape them edge to edge")
}

test "a cam that's too wide for one sheet, but not too tall, takes two side by side" {
  tab = open_template(one_cam(motion_of([(0, 0.0)]), Rig {}, 82))
  expect tab.texts(css(".place")) == ["Row 1, column 1", "Row 1, column 2"]
  expect tab.attribute(css(".sheet:first-child .window"), "viewBox") == "-180 -95 180 190"
  expect tab.attribute(css(".sheet:last-child .window"), "viewBox") == "0 -95 180 190"
  expect tab.has_text(css("dialog ol"), "tape them edge to edge")
}

test "a cam that's too tall for one sheet, but not too wide, takes one above another" {
  lobe = motion_of([(0, 0.0), (120, 0.0), (180, 30.0), (240, 0.0)])
  tab = open_template(one_cam(lobe, Rig {}, 78))
  expect tab.texts(css(".place")) == ["Row 1, column 1", "Row 2, column 1"]
  expect tab.has_text(css("dialog ol"), "tape them edge to edge")
}

// The middle of something that's printed, in millimeters right of and below the axle's hole.
fn printed_at(tab: BrowserTab, selector: Str) -> Vec2<F64> {
  ((x, y), (hole_x, hole_y)) = (middle_of(tab, css(selector)), middle_of(tab, css(".hole")))
  vec2(x - hole_x, y - hole_y) * (25.4 / 96.0)
}

test "the printout is the right way round, with its marks in their places" {
  // This lobe reaches 40 mm to the left, and the rest of the cam is 20 mm out.
  lobe = motion_of([(0, 0.0), (90, 20.0), (180, 0.0)])
  tab = open_template(one_cam(lobe, Rig {}, 20))
  expect not tab.has_text(css("dialog ol"), "tape them edge to edge")
  tab.set_printing(true)
  expect number_in(tab, ".base", "r") == 20.0
  for (selector, wanted) in [
    (".edge", vec2(-10.0, 0.0)),
    ("rect.guide", vec2(-10.0, 0.0)),
    (".zero", vec2(0.0, -5.25)),
    (".arrowhead", vec2(11.5, 0.4)),
  ] {
    expect (printed_at(tab, selector) - wanted).length() < 0.1
  }
}

// test/printing.py checks how the sheets break into pages.
test "a sheet fits A4 and Letter inside 12 mm margins, and nothing is cut off it" {
  tab = open_template(at_base(:hammer, 31))
  tab.set_printing(true)
  pixels = 96.0 / 25.4
  sheet = tab.bounding_box(css(".sheet"))

  // A4 is the narrower, and Letter is the shorter.
  expect sheet.width / pixels <= 210.0 - 24.0 and sheet.height / pixels <= 279.4 - 24.0
  for box in tab.bounding_boxes(css(".sheet text, .edge, .gauge, rect.guide")) {
    expect sheet.x <= box.x and box.x + box.width <= sheet.x + sheet.width
    expect sheet.y <= box.y and box.y + box.height <= sheet.y + sheet.height
  }
}

test "the template says which way the cam turns, and which parts it's cut for" {
  tab = open_still()
  tab.click("Cutting template")
  expect tab.attribute(css(".arrow"), "d") == "M 0 -12.5 A 12.5 12.5 0 0 1 12.5 0"
  expect tab.has_text(css("dialog ol"), "Drill the 6 mm hole")
  expect tab.has_text(css("dialog ol"), "Fit a 12 mm roller")
  expect not tab.has_text(css(".sheet"), "Never crank it backward.")
  tab.click("Close")
  tab.click("Hammer")
  tab.click("Cutting template")
  expect tab.has_text(css(".sheet"), "Never crank it backward.")
}

fn description_in(file: Str) -> List<Text> {
  rest = file.cut_text("<desc>").1 else panic("it has no description")
  rest.cut_text("</desc>").0.lines().map(line => "{line}")
}

test "the file's description gives the sizes, the warning and what the colors mean" {
  expect description_in(downloaded(open_template(at_base(:bird, 18)))) == [
    "Base radius 18 mm · Roller diameter 12 mm · Axle diameter 6 mm · Travel 12.0 mm · Delay 0°",
    "Warning: Would jam at 16°–32°, 78°–94°, 126°–142° and 188°–204°",
    "The cam turns as the arrow shows, with the roller straight above the axle.",
    "Red is cut and blue is engraved.",
  ]
}

test "the page, the sheet and the file all warn at the crank's angles" {
  tab = open_with(at_base(:bird, 18))
  for (typed, delay, warning) in [
    ("90", 90, "Would jam at 106°–122°, 168°–184°, 216°–232° and 278°–294°"),
    ("-90", 270, "Would jam at 0°–4°, 36°–52°, 98°–114° and 2 more places"),
  ] {
    enter(tab, "Delay", typed)
    expect tab.value("Delay") == "{delay}" and tab.texts(css(".trouble")) == [warning]
    expect tab.texts(css(".check-slope strong")) == ["32.6°"] and tab.is_visible("Use 22 mm")
    tab.click("Cutting template")
    lines = description_in(downloaded(tab))
    expect lines[0].ends_with(" · Delay {delay}°") and lines[1] == "Warning: {warning}"
    expect tab.texts(css(".details, .caution")) == lines[..2]
    tab.click("Close")
  }
}

test "the printed mark stays straight above the hole, on the wood, whatever the delay" {
  tab = open_with(one_cam(motion_of([(0, 0.0), (180, 2.0)]), Rig { axle: 12 }, 10))
  enter(tab, "Delay", each("0", "135"))
  tab.click("Cutting template")
  tab.set_printing(true)
  expect (printed_at(tab, ".zero") - vec2(0.0, -8.25)).length() < 0.1
  expect tab.attribute(css(".zero"), "d") == "M 0 -7 v -2.5"
}

test "the file gives every warning that the sheet gives, and no other" {
  (bird, hammer) = (example(:bird), example(:hammer))
  lobe = one_cam(narrow_lobe(), Rig { roller: 7, axle: 3 }, 12)

  // A template can have a jam, a tight hollow, both or neither.
  (design, count) = each(
    (bird, 0),
    (hammer, 0),
    (at_base(:bird, 18), 1),
    (at_base(:hammer, 31), 1),
    (lobe, 2),
    (one_cam(narrow_lobe(), Rig { roller: 7, axle: 3, is_one_way: true }, 12), 2),
  )

  tab = open_template(design)
  lines = description_in(downloaded(tab))
  expect lines[..lines.size - 1] == tab.texts(css(".details, .caution, .turning"))
  expect lines.count(line => line.contains("Warning")) == count
  expect lines.any(line => line.contains("Never crank it backward.")) == design.common.is_one_way
}

test "the file's description gives each cam's own sizes, delay and warnings" {
  tab = open_template(several([(:bird, 0), (:hammer, 90)]))
  expect description_in(downloaded(tab)) == [
    "Cam 1 of 2",
    "Base radius 22 mm · Roller diameter 12 mm · Axle diameter 6 mm · Travel 12.0 mm · Delay 0°",
    "The cam turns as the arrow shows, with the roller straight above the axle.",
    "Cam 2 of 2",
    "Base radius 32 mm · Roller diameter 8 mm · Axle diameter 6 mm · Travel 16.0 mm · Delay 90°",
    "Warning: Would jam at 11°–31°",
    "The cam turns as the arrow shows, with the roller straight above the axle.",
    "Glue the cams onto the axle in order, all facing the same way, with their 0° marks in line.",
    "Red is cut and blue is engraved.",
  ]

  expect tab.downloads().map(file => file.name) == ["cams-22-32mm.svg"]
}

test "each cam starts a new sheet, with its own heading, sizes, warnings, outline and number" {
  tab = open_template(several([(:bird, 0), (:hammer, 90)]))
  lines = description_in(downloaded(tab))
  expect tab.texts(css(".title, .details, .caution, .turning")) == lines[..lines.size - 2]
  expect tab.texts(css(".sheets:last-child .caution")) == ["Warning: Would jam at 11°–31°"]
  expect tab.texts(css(".alert")) == ["Cam 2: Would jam at 11°–31°."]

  // The file has a group for each cam.
  groups = tab.downloads()[0].text().split_text("<g ").list()
  for number in 1..=2 {
    for part in [".edge", ".zero", ".digit"] {
      path = tab.attribute(css(".sheets:nth-child({number}) {part}"), "d") else panic("no path")
      expect groups[number].contains("d=\"{path}\"")
    }
  }
}

test "a lone cam has no number" {
  tab = open_still()
  tab.click("Cutting template")
  expect tab.texts(css(".title")) == ["Cam template"] and tab.count(css(".digit")) == 0
}

test "the instructions give each cam's plywood and roller, and say to line up the marks" {
  tab = open_template(several([(:bird, 0), (:bird, 90), (:hammer, 0)]))
  expect tab.texts(css("dialog ul li")) == [
    "Cam 1: 53 × 59 mm", "Cam 2: 59 × 53 mm", "Cam 3: 87 × 79 mm", "Cam 1: 12 mm roller",
    "Cam 2: 12 mm roller", "Cam 3: 8 mm roller",
  ]

  expect tab.has_text(css("dialog ol"), "with their 0° marks in line")
}

test "four cams take four sheets, or seven if the first is large" {
  tab = open_template(all_four())
  titles = [1, 2, 3, 4].map(number => "Cam {number} of 4")
  expect tab.texts(css(".title")) == titles and not tab.has_text(css("dialog ol"), "tape them")
  expect tab.texts(css(".turning")).all(line => line.ends_with("Never crank it backward."))
  tab.click("Close")
  enter(tab, "Base radius", "120")
  tab.click("Cutting template")
  expect tab.texts(css(".title")) == List.filled(3, titles[0]) + titles
  expect tab.has_text(css("dialog ol"), "tape them")
}

test "an open template follows another tab's cams, and closes if any of them is spoiled" {
  (first, second) = (open_with(all_four()), open_still())
  first.click("Cutting template")
  select_cam(second, 4)
  second.click("Remove cam")
  wait(1s)
  expect first.texts(css(".title")) == ["Cam 1 of 3", "Cam 2 of 3", "Cam 3 of 3"]
  enter(second, "Base radius", "1")
  wait(1s)
  expect not first.is_visible(role(:dialog)) and first.is_disabled("Cutting template")
}
