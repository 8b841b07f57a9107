import test_tabs { css }
import ./page_helpers { number_in, open_still, point_count }

with test_tabs

test "every example runs smoothly as it comes" {
  tab = open_still()
  for toy in Toy.all {
    tab.click(toy.title)
    expect tab.is_visible("It runs smoothly.") and tab.is_enabled("Cutting template")
    expect tab.count(css(".scene .{toy.name}")) == 1
    expect tab.texts(css("[aria-current=true] strong")) == [toy.title]
  }
}

test "the selection survives a change to a toy with fewer points" {
  tab = open_still()
  tab.click("Rabbit")
  tab.focus(css("#point-6"))
  tab.click("Hammer")
  expect point_count(tab) == 4 and tab.value("Angle") == "305"
  expect tab.is_checked("Only cranked forward")
}

test "the rabbit rises just as far as the roller does" {
  tab = open_still()
  tab.click("Rabbit")
  resting = number_in(tab, "#roller", "cy")
  tab.type("Crank angle", "125")
  rise = resting - number_in(tab, "#roller", "cy")
  moved = (tab.attribute(css(".mover"), "transform") else "").replace("translate(0 ", "")
  expect rise > 40.0 and (moved.replace(")", "").to_float() else 0.0).is_near(-rise, 1e-6)
}
