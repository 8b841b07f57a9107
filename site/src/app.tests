import test_tabs { css }
import ./design { example }
import ./helpers { all_four }
import ./page_helpers { enter, open_still, open_with }

with test_tabs

test "nothing runs off the side of a phone or a tablet, even with warnings showing" {
  tab = open_with(each(example(:bird), all_four()))
  enter(tab, "Height", "30")
  for width in [340, 390, 820, 1130] {
    tab.resize(width, 800)
    expect not tab.overflows_horizontally(css("html"))
    tab.click("Cutting template")
    expect not tab.overflows_horizontally(css("dialog"))
    tab.click("Close")
  }
}

test "nothing that's pressed or typed at random breaks the page" {
  set_time_limit(120s)
  tab = open_still()
  tab.set_frame_rate(2)
  tab.run_random_steps(150)
}

test "nor does it with four cams to choose from" {
  set_time_limit(120s)
  tab = open_with(all_four())
  tab.set_frame_rate(2)
  tab.run_random_steps(100)
}
