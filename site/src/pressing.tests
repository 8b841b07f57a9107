import test_tabs { BrowserTab }
import ./page_helpers { Hand, middle_of, open_still, saved_design, scroll_to_bottom }

with test_tabs

// Presses where the target is now, and lets go there.
fn aim_at(tab: BrowserTab, hand: Hand, target: Str) {
  (x, y) = middle_of(tab, target)
  hand.press(tab, x, y)
  hand.lift(tab)
}

test "a press on the switch isn't lost as a typed size takes effect" {
  tab = open_still()
  (width, height, base) = each((1024, 768, 18), (390, 800, 30))
  tab.resize(width, height)
  tab.type("Base radius", "{base}")
  scroll_to_bottom(tab)
  aim_at(tab, each(Hand.all), "Only cranked forward")
  expect tab.value("Base radius") == "{base}" and tab.is_checked("Only cranked forward")
  expect saved_design(tab).cams[0].base == base and saved_design(tab).common.is_one_way
}
