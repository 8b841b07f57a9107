import test_tabs { css }
import ./design { example }
import ./helpers { all_four }
import ./page_helpers { downloaded, enter, open_still, open_with, verdict }

with test_tabs

test "README.md's example runs as it's shown" {
  tab = open_still()
  expect tab.value("Angle") == "55" and tab.value("Height") == "12.0"
  enter(tab, "Height", "20")
  expect verdict(tab)[0] == "It won't run smoothly." and tab.value("Base radius") == "22"
  expect tab.texts(css(".check-slope strong, .trouble"))
    == ["40.6°", "Would jam at 9°–39° and 71°–101°"]
  tab.click(css("li.check-slope button"))
  tab.click("Use 40 mm")
  expect verdict(tab)[0] == "It runs smoothly."
    and tab.texts(css(".check-slope strong")) == ["29.6°"]

  tab.click("Cutting template")
  for words in ["at least 94 × 95 mm", "the 6 mm hole", "a 12 mm roller"] {
    expect tab.has_text(css("dialog ol"), words)
  }

  expect tab.count(css(".sheet")) == 1
  tab.type("Cut width", "0.2")
  file = downloaded(tab)
  expect tab.downloads().map(it => it.name) == ["cam-40mm.svg"]
  expect file.contains(`width="110mm" height="112mm"`)
    and file.contains(`<circle stroke="red" r="2.9"/>`)
}

test "nothing runs off the side of a phone or a tablet, even with warnings showing" {
  tab = open_with(each(example(:bird), all_four()))
  enter(tab, "Height", "30")
  for width in [340, 390, 820, 1130] {
    tab.resize(width, 800)
    expect not tab.overflows_horizontally(css("html"))
    tab.click("Cutting template")
    expect not tab.overflows_horizontally(css("dialog"))
    tab.click("Close")
  }
}

test "nothing that's pressed or typed at random breaks the page" {
  set_time_limit(120s)
  tab = open_still()
  tab.set_frame_rate(2)
  tab.run_random_steps(150)
}

test "nor does it with four cams to choose from" {
  set_time_limit(120s)
  tab = open_with(all_four())
  tab.set_frame_rate(2)
  tab.run_random_steps(100)
}
