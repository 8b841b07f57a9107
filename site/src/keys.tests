import test_tabs { BrowserTab, css, role }
import ./design { Design }
import ./fields { Setting }
import ./page_helpers {
  enter, open_still, point, point_count, point_to, pull, saved_design, settings_shown,
}

with test_tabs

test "from a field, Ctrl+Z undoes the design's changes, or else just what's being typed" {
  tab = open_still()
  enter(tab, "Base radius", "30")
  tab.click("Add cam")
  enter(tab, "Delay", "90")
  for (keys, cams) in [
    ("ctrl+z", "30 mm at 0°, 30 mm at 0°"),
    ("ctrl+z", "30 mm at 0°"),
    ("ctrl+shift+z", "30 mm at 0°, 30 mm at 0°"),
    ("ctrl+shift+z", "30 mm at 0°, 30 mm at 90°"),
  ] {
    tab.press(keys)
    expect saved_design(tab).cams.map(it => "{it.base} mm at {it.delay}°").join(", ") == cams
  }

  before = saved_design(tab)
  tab.type("Roller diameter", "8")
  tab.press("ctrl+z")
  expect tab.value("Roller diameter") == "12"
  tab.press("enter")
  expect saved_design(tab) == before
}

test "in the template's dialog, Ctrl+Z leaves the cut's width and the design alone" {
  tab = open_still()
  pull(tab, (55.0, 12.0), (55.0, 10.5))
  tab.pointer_up()
  tab.click("Cutting template")
  enter(tab, "Cut width", "0.2")
  tab.click("Download SVG")
  tab.press("ctrl+z")
  tab.click("Download SVG")
  [first, second] = tab.downloads() else panic("there should be two files")
  expect second.text().contains(`<circle stroke="red" r="2.9"/>`) and second == first
  tab.reload()
  expect point(tab, 2) == "10.5 mm at 55°"
  tab.click("Cutting template")
  expect tab.value("Cut width") == "0.2"
}

const redo_keys: List<Text> = ["ctrl+shift+z", "ctrl+y"]

// Leaves a step to undo and one to redo, and typing for the browser to remember. It gives the
// designs before and after the step that can be undone.
fn make_history(tab: BrowserTab) -> (Design, Design) {
  // Neither size is the suggested one, so its button stays, and can keep the focus.
  enter(tab, "Base radius", "25")
  earlier = saved_design(tab)
  enter(tab, "Base radius", "30")
  enter(tab, "Delay", "90")
  tab.click("Undo")
  (earlier, saved_design(tab))
}

test "wherever the focus is, the keys do what the buttons do" {
  set_time_limit(120s)
  tab = open_still()
  (earlier, later) = make_history(tab)
  redo = each(redo_keys)
  for turn in 0..tab.count(css("button:enabled, input:enabled, [role=tabpanel]")) {
    if turn > 0 { tab.press("tab") }
    tab.press("ctrl+z")
    expect saved_design(tab) == earlier and settings_shown(tab) == ["25", "12", "0", "6", "30"]
    tab.press(redo)
    expect saved_design(tab) == later and settings_shown(tab) == ["30", "12", "0", "6", "30"]
  }

  expect tab.is_focused("Only cranked forward")
}

test "in any field, the keys take back and bring back what's being typed, and change nothing else" {
  tab = open_still()
  (_, design) = make_history(tab)
  field: Text = each(Setting.all.map(it => "{it.label}") + ["Angle", "Height", "Cut width"])
  if field == "Cut width" { tab.click("Cutting template") }
  in_force = tab.value(field)
  tab.type(field, "17")
  for (keys, shown) in [
    ("ctrl+y", "17"),
    ("ctrl+z", in_force),
    ("ctrl+shift+z", "17"),
    ("ctrl+z", in_force),
    ("enter", in_force),
  ] {
    tab.press(keys)
    expect tab.value(field) == shown and tab.is_focused(field)
    expect saved_design(tab) == design and tab.stored(:local, "cutter") is none
  }
}

test "wherever the focus is in a dialog or a question, the keys change nothing" {
  set_time_limit(120s)
  tab = open_still()
  (_, design) = make_history(tab)
  opener = each("Cutting template", "Boat")
  tab.click(opener)
  if opener == "Cutting template" {
    // This brings up a message, whose button is one more place for the focus.
    enter(tab, "Cut width", "wide")
    enter(tab, "Cut width", "0.2")
  }

  (screen, cutter) = (tab.screen(), tab.stored(:local, "cutter"))
  for _ in 0..8 {
    for keys in ["ctrl+z", "ctrl+z", "ctrl+shift+z", "ctrl+y"] {
      tab.press(keys)
      expect tab.screen() == screen and saved_design(tab) == design
    }

    tab.press("tab")
  }

  tab.click(if opener == "Boat" { "Keep mine" } else { "Close" })
  expect not tab.is_visible(role(:dialog)) and tab.stored(:local, "cutter") == cutter
  expect saved_design(tab) == design and settings_shown(tab) == ["30", "12", "0", "6", "30"]
}

test "once her typing has been taken back, the keys go on to the design, and don't bring it back" {
  tab = open_still()
  enter(tab, "Base radius", "30")
  tab.type("Roller diameter", "8")
  for (keys, base) in [("ctrl+z", "30"), ("ctrl+z", "22"), ("ctrl+y", "30")] {
    tab.press(keys)
    expect tab.value("Base radius") == base and tab.value("Roller diameter") == "12"
  }
}

test "a width that Ctrl+Z has taken back isn't used for the file" {
  tab = open_still()
  tab.click("Cutting template")
  enter(tab, "Cut width", "0.5")
  tab.type("Cut width", "0.7")
  tab.press("ctrl+z")
  tab.click("Download SVG")
  [file] = tab.downloads() else panic("there should be one file")
  expect file.text().contains(`<circle stroke="red" r="2.75"/>`)
  expect tab.stored(:local, "cutter") == `{"cut_width":0.50}`
}

test "either of the usual keys redoes a change" {
  tab = open_still()
  tab.press_in(css("#point-1"), "up")
  for keys in ["ctrl+shift+z", "ctrl+y"] {
    tab.press("ctrl+z")
    expect point(tab, 2) == "12.0 mm at 55°"
    tab.press(keys)
    expect point(tab, 2) == "12.5 mm at 55°"
  }
}

test "Undo in the middle of a drag takes back only the drag" {
  tab = open_still()
  enter(tab, "Height", "9")
  pull(tab, (290.0, 8.0), (280.0, 15.0))
  tab.press("ctrl+z")
  point_to(tab, 300.0, 20.0)
  tab.pointer_up()
  expect point_count(tab) == 5 and point(tab, 2) == "9.0 mm at 55°"
}
