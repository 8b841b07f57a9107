import test_tabs { BrowserTab, css }
import vectors { Vec2, vec2 }
import ./helpers { all_four, at_base, motion_of, one_cam, usual_rig }
import ./page_helpers { enter, middle_of, number_in, open_still, open_template, open_with }

with test_tabs

test "it prints at its true size, with nothing else on the page" {
  tab = open_still()
  enter(tab, "Base radius", "40")
  tab.click("Cutting template")
  blank = tab.texts(css("dialog li strong"))
  tab.set_printing(true)
  pixels = 96.0 / 25.4
  expect tab.bounding_box(css(".gauge")).width.is_near(100.0 * pixels, 1.0)
  box = tab.bounding_box(css(".edge"))
  (width, height) = (box.width / pixels, box.height / pixels)
  [wide, _, tall, _] =
    blank[0].words().list().map(word => word.to_float() else 0.0) else panic("no size")
  expect 80.0 < width <= wide < width + 2.0 and 80.0 < height <= tall < height + 2.0
  expect not tab.is_visible("Print") and not tab.is_visible(css(".scene, .print-hint"))
}

// test/printing.py checks how the sheets break into pages.
test "a sheet fits A4 and Letter inside 12 mm margins, and nothing is cut off it" {
  tab = open_template(at_base(:hammer, 31))
  tab.set_printing(true)
  pixels = 96.0 / 25.4
  sheet = tab.bounding_box(css(".sheet"))

  // A4 is the narrower, and Letter is the shorter.
  expect sheet.width / pixels <= 210.0 - 24.0 and sheet.height / pixels <= 279.4 - 24.0
  for box in tab.bounding_boxes(css(".sheet text, .edge, .gauge, rect.guide")) {
    expect sheet.x <= box.x and box.x + box.width <= sheet.x + sheet.width
    expect sheet.y <= box.y and box.y + box.height <= sheet.y + sheet.height
  }
}

test "a large cam is spread over sheets that meet edge to edge" {
  tab = open_still()
  enter(tab, "Base radius", "120")
  tab.click("Cutting template")
  corners = [1, 2, 3, 4].map(number => {
    view_box = tab.attribute(css(".sheet:nth-child({number}) .window"), "viewBox") else ""
    view_box.words().list().filter_map(word => word.to_int())
  })

  (left, top) = (corners[0][0], corners[0][1])
  expect corners[1] == [left + 180, top, 180, 190] and corners[2] == [left, top + 190, 180, 190]
  expect corners[3] == [left + 180, top + 190, 180, 190] and tab.count(css(".sheet")) == 4
  expect tab.has_text(css("dialog ol"), "tape them edge to edge")
}

test "a cam that's too wide for one sheet, but not too tall, takes two side by side" {
  tab = open_template(one_cam(motion_of([(0, 0.0)]), usual_rig(), 82))
  expect tab.texts(css(".place")) == ["Row 1, column 1", "Row 1, column 2"]
  expect tab.attribute(css(".sheet:first-child .window"), "viewBox") == "-180 -95 180 190"
  expect tab.attribute(css(".sheet:last-child .window"), "viewBox") == "0 -95 180 190"
  expect tab.has_text(css("dialog ol"), "tape them edge to edge")
}

test "a cam that's too tall for one sheet, but not too wide, takes one above another" {
  lobe = motion_of([(0, 0.0), (120, 0.0), (180, 30.0), (240, 0.0)])
  tab = open_template(one_cam(lobe, usual_rig(), 78))
  expect tab.texts(css(".place")) == ["Row 1, column 1", "Row 2, column 1"]
  expect tab.has_text(css("dialog ol"), "tape them edge to edge")
}

test "four cams take four sheets, or seven if the first is large" {
  tab = open_template(all_four())
  titles = [1, 2, 3, 4].map(number => "Cam {number} of 4")
  expect tab.texts(css(".title")) == titles and not tab.has_text(css("dialog ol"), "tape them")
  expect tab.texts(css(".turning")).all(line => line.ends_with("Never crank it backward."))
  tab.click("Close")
  enter(tab, "Base radius", "120")
  tab.click("Cutting template")
  expect tab.texts(css(".title")) == List.filled(3, titles[0]) + titles
  expect tab.has_text(css("dialog ol"), "tape them")
}

// The middle of something that's printed, in millimeters right of and below the axle's hole.
fn printed_at(tab: BrowserTab, selector: Str) -> Vec2<F64> {
  ((x, y), (hole_x, hole_y)) = (middle_of(tab, css(selector)), middle_of(tab, css(".hole")))
  vec2(x - hole_x, y - hole_y) * (25.4 / 96.0)
}

test "the printout is the right way round, with its marks in their places" {
  // This lobe reaches 40 mm to the left, and the rest of the cam is 20 mm out.
  lobe = motion_of([(0, 0.0), (90, 20.0), (180, 0.0)])
  tab = open_template(one_cam(lobe, usual_rig(), 20))
  expect not tab.has_text(css("dialog ol"), "tape them edge to edge")
  tab.set_printing(true)
  expect number_in(tab, ".base", "r") == 20.0
  for (selector, wanted) in [
    (".edge", vec2(-10.0, 0.0)),
    ("rect.guide", vec2(-10.0, 0.0)),
    (".zero", vec2(0.0, -5.25)),
    (".arrowhead", vec2(11.5, 0.4)),
  ] {
    expect (printed_at(tab, selector) - wanted).length() < 0.1
  }
}

test "the printed mark stays straight above the hole, on the wood, whatever the delay" {
  tab = open_with(one_cam(motion_of([(0, 0.0), (180, 2.0)]), usual_rig(axle: 12), 10))
  enter(tab, "Delay", each("0", "135"))
  tab.click("Cutting template")
  tab.set_printing(true)
  expect (printed_at(tab, ".zero") - vec2(0.0, -8.25)).length() < 0.1
  expect tab.attribute(css(".zero"), "d") == "M 0 -7 v -2.5"
}

test "a lone cam has no number" {
  tab = open_still()
  tab.click("Cutting template")
  expect tab.texts(css(".title")) == ["Cam template"] and tab.count(css(".digit")) == 0
}

test "a cam that would jam is offered with its warning on the sheet" {
  tab = open_still()
  enter(tab, "Height", "20")
  tab.click("Cutting template")
  expect tab.texts(css(".caution")) == ["Warning: Would jam at 9°–39° and 71°–101°"]
  expect tab.texts(css(".alert")) == ["Would jam at 9°–39° and 71°–101°."]
}

test "a tight hollow is warned of on the sheet, alone or beside a jam" {
  tab = open_template(at_base(:hammer, 31))
  expect tab.texts(css(".caution")) == ["Warning: Too tight for the roller at 305°"]
  expect tab.texts(css(".alert")) == ["Too tight for the roller at 305°."]
  tab.click("Close")
  tab.click("Only cranked forward")
  tab.click("Cutting template")
  expect tab.texts(css(".caution"))
    == ["Warning: Would jam at 281°–301°", "Warning: Too tight for the roller at 305°"]
  expect tab.texts(css(".alert"))
    == ["Would jam at 281°–301°.", "Too tight for the roller at 305°."]

  // The second warning is printed below the first, and above the drawing.
  tab.set_printing(true)
  [first, second] = tab.bounding_boxes(css(".caution")) else panic("there should be two")
  expect not first.overlaps(second) and not second.overlaps(tab.bounding_box(css("rect.guide")))
}
