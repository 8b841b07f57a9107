import test_tabs { css, wait }
import ./design { Design, example }
import ./helpers { all_four, several }
import ./page_helpers {
  dots, enter, open_still, open_with, point, pull, saved_design, select_cam, selected_cam,
}

with test_tabs

test "a second bird is timed against the first, and Undo goes back to the cam that it alters" {
  tab = open_still()
  expect tab.is_disabled("Remove cam")
  tab.click("Add cam")
  enter(tab, "Delay", "180")
  expect selected_cam(tab) == 2 and saved_design(tab) == several([(:bird, 0), (:bird, 180)])
  for number in 1..=2 {
    select_cam(tab, number)
    expect tab.is_visible("It runs smoothly.")
      and tab.texts(css(".check-slope strong")) == ["29.3°"]
    expect tab.is_visible("The smallest base radius that works is 22 mm.")
  }

  pull(tab, (345.0, 12.0), (365.0, 12.0))
  tab.pointer_up()
  expect point(tab, 4) == "12.0 mm at 5°"
  enter(tab, "Angle", "38")
  expect point(tab, 4) == "12.0 mm at 35°" and saved_design(tab).cams[0] == example(:bird).cams[0]
  select_cam(tab, 1)
  for _ in 0..2 { tab.click("Undo") }
  expect selected_cam(tab) == 2 and point(tab, 4) == "12.0 mm at 345°"
  for _ in 0..2 { tab.click("Undo") }
  expect saved_design(tab) == example(:bird) and tab.is_disabled("Undo")
  tab.click("Redo")
  expect selected_cam(tab) == 2 and tab.value("Delay") == "0"
}

test "the selected cam is the one that's copied, and there's no room for a fifth" {
  tab = open_with(several([(:bird, 0), (:boat, 40), (:rabbit, 0)]))
  select_cam(tab, 2)
  expect tab.is_disabled("Undo")
  tab.click("Add cam")
  expect saved_design(tab) == several([(:bird, 0), (:boat, 40), (:rabbit, 0), (:boat, 40)])
  expect selected_cam(tab) == 4 and tab.is_disabled("Add cam")
  expect tab.is_focused(css("[role=tab]:last-child"))
}

test "the rest close up when a cam is removed, and Undo puts it back in its place" {
  tab = open_with(all_four())
  select_cam(tab, 2)
  tab.click("Remove cam")
  expect selected_cam(tab) == 2 and tab.value("Delay") == "180"
  expect tab.texts(css("[aria-current=true] strong")) == ["Boat"]
  tab.click("Cutting template")
  expect tab.texts(css(".sheets:last-child .title")) == ["Cam 3 of 3"]
  expect tab.has_text(css(".sheets:last-child .details"), "Roller diameter 8 mm")
  tab.click("Close")
  select_cam(tab, 3)
  tab.click("Undo")
  expect selected_cam(tab) == 2 and tab.value("Delay") == "90" and saved_design(tab) == all_four()
}

test "the selected cam can be removed from another tab" {
  (first, second) = (open_with(all_four()), open_still())
  select_cam(first, 4)
  first.type("Delay", "5")
  select_cam(second, 4)
  second.click("Remove cam")
  wait(1s)
  first.focus("Copy link")
  expect selected_cam(first) == 3 and dots(first) == dots(second)
  expect saved_design(first).cams == all_four().cams[..3]
}

type Act = add | remove | select_next | set_delay | set_base | set_axle | lift_dot | undo | redo
type Acts = List<Act> where it.size <= 10

// One step of the model's history, and the cam that it altered, added or removed.
data Entry { before: Design, after: Design, cam: Size? }

test "whatever she does, the cams, the selection and the history agree with a plain list" (
  acts: Acts,
) {
  set_time_limit(120s)
  var design = several([(:bird, 0), (:bird, 0)]), selected = 0
  var done = List<Entry>(), undone = List<Entry>()
  tab = open_with(design)
  for turn, act in acts {
    var after = design, cam: Size? = selected
    number = turn + 3
    match act {
      :add => if design.cams.size < 4 {
        tab.click("Add cam")
        after.cams.push(design.cams[selected])
        (selected, cam) = (design.cams.size, design.cams.size)
      }
      :remove => if design.cams.size > 1 {
        tab.click("Remove cam")
        _ = after.cams.remove(selected)
      }
      :select_next => {
        selected = (selected + 1) % design.cams.size
        select_cam(tab, selected + 1)
      }
      :set_delay => {
        enter(tab, "Delay", "{-number}")
        after.cams[selected].delay = 360 - number
      }
      :set_base => {
        enter(tab, "Base radius", "{number + 30}")
        after.cams[selected].base = number + 30
      }
      :set_axle => {
        enter(tab, "Axle diameter", "{number}")
        (after.common.axle, cam) = (number, none)
      }
      :lift_dot => {
        tab.press_in(css("#point-1"), "up")
        edit motion = after.cams[selected].motion
        motion.move(1, 55, motion.points[1].height + 0.5)
      }
      :undo => if done.pop() is some(entry) {
        tab.click("Undo")
        (design, after, selected) = (entry.before, entry.before, entry.cam else selected)
        undone.push(entry)
      }
      :redo => if undone.pop() is some(entry) {
        tab.click("Redo")
        (design, after, selected) = (entry.after, entry.after, entry.cam else selected)
        done.push(entry)
      }
    }

    if after != design {
      done.push(Entry { before: design, after, cam })
      undone.clear()
      design = after
    }

    selected = min(selected, design.cams.size - 1)
    expect saved_design(tab) == design and selected_cam(tab) == selected + 1
    expect tab.value("Delay") == "{design.cams[selected].delay}"
  }

  expect tab.is_disabled("Undo") == done.is_empty() and tab.is_disabled("Redo") == undone.is_empty()
}
