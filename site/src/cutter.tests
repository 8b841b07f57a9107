import codec
import json
import test_tabs { BrowserTab, css, open_tab, role, wait }
import ./design { example }
import ./helpers { at_base, file_for, motion_of, several }
import ./page_helpers {
  copied_link, downloaded, enter, open_still, open_template, open_with, saved_design,
}

with test_tabs

const not_allowed_for = "It doesn't allow for the width of the cut."
const refusal = "Cut width has to be a number, so it's been left as it was."

// What the dialog says of the cut.
fn note(tab: BrowserTab) -> Text {
  tab.texts(css("dialog small"))[0].replace("The SVG is for a laser cutter or a router. ", "")
}

test "a width that's still being typed is used for the file" {
  tab = open_template(example(:bird))
  expect tab.value("Cut width") == "0" and note(tab) == not_allowed_for
  tab.type("Cut width", "0.2")
  expect downloaded(tab) == file_for(example(:bird), cut_width: 0.2)
  expect note(tab) == "The red lines allow for a cut 0.2 mm wide. Cut along their middle."
}

test "the button stays beside the field, and under the pointer as the note below it grows" {
  tab = open_template(each(example(:bird), at_base(:hammer, 31)))
  tab.resize(each(340, 820, 1280), 1000)
  tab.type("Cut width", "6")
  (button, field) = (tab.bounding_box("Download SVG"), tab.bounding_box("Cut width"))
  expect button.x < field.x and button.y < field.y + field.height / 2.0 < button.y + button.height
  tab.point_at("Download SVG", 20.0, button.height - 3.0)
  tab.pointer_down()
  tab.pointer_up()
  expect tab.downloads().size == 1 and tab.bounding_box("Download SVG") == button
}

// All that's on the sheets, and the checks and the suggestion behind the dialog.
fn sheets_and_checks(tab: BrowserTab) -> List<Text> {
  drawn = [(".edge", "d"), (".hole", "r"), (".base", "r"), (".window", "viewBox")].map(
    ((selector, name)) => tab.attribute(css(selector), name) else panic("it isn't drawn")
  )

  drawn + tab.texts(css(".sheet text, dialog ol, .verdict, li strong, .trouble"))
}

test "the width changes nothing on the sheet, in the checks or in the suggestion" {
  (base, slope) = each((22, "29.3°"), (18, "32.6°"))
  tab = open_template(at_base(:bird, base))
  before = sheets_and_checks(tab)
  for typed in ["0.2", "3", "10"] {
    enter(tab, "Cut width", typed)
    expect sheets_and_checks(tab) == before
  }

  tab.click("Close")
  expect tab.texts(css(".check-slope strong")) == [slope] and tab.has_text(css(".verdict"), "22 mm")
}

test "the dialog says to drill by hand just when the cut is as wide as the axle" {
  allowed = "The red lines allow for a cut 6 mm wide. Cut along their middle."
  tab = open_template(example(:bird))
  enter(tab, "Cut width", "6")
  expect note(tab) == "{allowed} Drill the 6 mm hole by hand."
  expect downloaded(tab).contains("{allowed}\nDrill the 6 mm hole by hand.</desc>")
  tab.click("Close")
  enter(tab, "Axle diameter", "8")
  tab.click("Cutting template")
  file = downloaded(tab)
  expect note(tab) == allowed and not file.contains("by hand")
  expect file.contains(`<circle stroke="red" r="1"/>`)
}

test "a cam that's added is cut with the same width" {
  tab = open_still()
  tab.click("Add cam")
  tab.click("Boat")
  enter(tab, "Delay", "90")
  tab.click("Cutting template")
  enter(tab, "Cut width", "0.15")
  expect downloaded(tab) == file_for(several([(:bird, 0), (:boat, 90)]), cut_width: 0.15)
}

test "a typed width is rounded and held in range, and anything else leaves it" {
  tab = open_template(example(:bird))
  for (typed, wanted) in [("0,15", "0.15"), ("0.126", "0.13"), ("20", "10"), ("-1", "0")] {
    enter(tab, "Cut width", typed)
    expect tab.value("Cut width") == wanted
  }

  enter(tab, "Cut width", "0.2")
  enter(tab, "Cut width", each("wide", "", "nan"))
  expect tab.value("Cut width") == "0.2"
  expect tab.is_visible(refusal)
}

test "a width that's refused gets no file, and one that's put right does" {
  tab = open_template(example(:bird))
  tab.type("Cut width", "0.2 mm")
  tab.click("Download SVG")
  expect tab.is_visible(refusal) and tab.value("Cut width") == "0" and tab.downloads().size == 0
  tab.type("Cut width", "0.2")
  expect downloaded(tab).contains(`<circle stroke="red" r="2.9"/>`) and tab.downloads().size == 1
}

type Press = click | tap | unfocused_tap

test "however the button is pressed, a refused width costs just that press its file" {
  tab = open_template(example(:bird))
  enter(tab, "Cut width", "0.3")
  press = each(Press.all)
  for files, typed in ["0.2 mm", "", "nan"] {
    tab.type("Cut width", typed)
    for expected in [files, files + 1] {
      match press {
        :click => tab.click("Download SVG")
        :tap => tab.tap("Download SVG")
        :unfocused_tap => tab.fire_event("Download SVG", "click")
      }

      expect tab.downloads().size == expected
      expect tab.is_visible(refusal) and tab.value("Cut width") == "0.3"
    }

    expect tab.downloads()[files].text() == file_for(example(:bird), cut_width: 0.3)
  }
}

fn width_in(tab: BrowserTab) -> Text {
  tab.click("Cutting template")
  text = tab.value("Cut width")
  tab.click("Close")
  text
}

test "the width stays with the browser, out of the reach of links, Undo and the toys" {
  tab = open_still()
  link = copied_link(tab)
  tab.click("Cutting template")
  tab.type("Cut width", "0.2")
  if each(true, false) { tab.click("Close") } else { tab.press("escape") }
  expect not tab.is_visible(role(:dialog)) and tab.is_disabled("Undo")
  expect copied_link(tab) == link
  tab.click("Rabbit")
  expect width_in(tab) == "0.2"
  tab.click("Undo")
  tab.reload()
  expect width_in(tab) == "0.2" and saved_design(tab) == example(:bird)

  expect width_in(open_tab(link, browser: "friend")) == "0"
  expect width_in(open_still(address: link)) == "0.2"
}

test "back at width 0, the file and the dialog are as they were" {
  tab = open_template(at_base(:bird, 18))
  enter(tab, "Cut width", "0.2")
  expect downloaded(tab) == file_for(at_base(:bird, 18), cut_width: 0.2)
  enter(tab, "Cut width", "0")
  expect downloaded(tab) == file_for(at_base(:bird, 18), cut_width: 0.0)
    and note(tab) == not_allowed_for
}

test "two tabs share the width, and a change to it in one doesn't cost the other its Undo" {
  (first, second) = (open_still(), open_still())
  first.click("Rabbit")
  first.click("Cutting template")
  second.click("Cutting template")
  first.type("Cut width", "3")
  enter(second, "Cut width", "0.2")
  wait(1s)
  first.press("enter")
  wait(1s)
  expect second.value("Cut width") == "3"
  enter(second, "Cut width", "0.4")
  wait(1s)
  expect downloaded(first) == file_for(example(:rabbit), cut_width: 0.4)
  first.click("Close")
  expect first.is_enabled("Undo")
}

test "a saved width that can't be read is 0, and the design is unharmed" {
  tab = open_with(example(:boat))
  tab.store(:local, "cutter", each("wide", `{"cut_width":11}`, `{"cut_width":-1}`))
  tab.reload()
  tab.click("Cutting template")
  expect tab.value("Cut width") == "0"
    and downloaded(tab) == file_for(example(:boat), cut_width: 0.0)
}

test "a width that can't be saved is still used for the file" {
  tab = open_template(example(:bird))
  tab.set_storage_full(true)
  tab.type("Cut width", "0.2")
  expect downloaded(tab) == file_for(example(:bird), cut_width: 0.2)
}

test "the dialog names a cam whose hollow is too tight for the cut, and the file doesn't" {
  // This notch's radius is 3.83 mm.
  var design = several([(:bird, 0), (:bird, 90)])
  design.cams[1].motion = motion_of([(0, 0.0), (20, 12.0), (340, 12.0)])
  (design.cams[1].roller, design.cams[1].base) = (4, 30)
  tab = open_template(design)
  enter(tab, "Cut width", "7.6")
  warnings = tab.texts(css("dialog .alert"))
  expect not warnings.any(warning => warning.contains("A cut this wide"))
  enter(tab, "Cut width", "7.7")
  left =
    "A cut this wide leaves some wood in the tightest hollow. File it down to the printed line."
  expect tab.texts(css("dialog .alert")) == warnings + ["Cam 2: {left}"]
  expect not downloaded(tab).contains("A cut this wide")
}

test "a width that's refused doesn't keep the dialog open" {
  tab = open_template(example(:bird))
  enter(tab, "Cut width", "0.5")
  tab.type("Cut width", "wide")
  tab.click("Close")
  expect not tab.is_visible(role(:dialog)) and tab.is_visible(refusal)
  expect tab.stored(:local, "cutter") == `{"cut_width":0.50}`
}

test "a width that's being typed is left alone by a link, and by another tab's design" {
  tab = open_template(example(:bird))
  tab.type("Cut width", "0.2")
  boat = json.encode(example(:boat))
  if each(true, false) {
    tab.visit("/#{codec.base64_url(boat)}")
  } else {
    tab.store(:local, "design", boat)
  }

  wait(1s)
  expect tab.has_text(css(".details"), "Base radius 18 mm")
  expect tab.value("Cut width") == "0.2" and tab.stored(:local, "cutter") is none
}
