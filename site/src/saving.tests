import codec
import json
import test_tabs { wait }
import ./design { example }
import ./page_helpers { enter, open_still, point, pull }

with test_tabs

const unreadable = "Your saved design couldn't be read, so this is the bird."

test "the design is still there after a reload" {
  tab = open_still()
  tab.click("Hammer")
  enter(tab, "Height", "9.3")
  tab.type("Roller diameter slider", "10")
  tab.reload()
  expect point(tab, 2) == "9.3 mm at 240°" and tab.value("Roller diameter") == "10"
  expect tab.is_checked("Only cranked forward")
}

test "a saved design that breaks the rules isn't used" {
  tab = open_still()
  enter(tab, "Height", "9")
  good = tab.stored(:local, "design") else panic("nothing was saved")
  for (from, to) in [(":55", ":109"), (":22", ":0"), (":9", ":31")] {
    tab.store(:local, "design", good.replace(from, to))
    tab.reload()
    expect point(tab, 2) == "12.0 mm at 55°"
  }
}

test "a damaged design is reported at each visit, until she changes something" {
  tab = open_still()
  expect not tab.is_visible(unreadable)
  tab.store(:local, "design", `{"toy":"bird"`)
  for _ in 0..2 {
    tab.reload()
    wait(1m)
    expect tab.is_visible(unreadable) and point(tab, 2) == "12.0 mm at 55°"
  }

  enter(tab, "Height", "9")
  wait(1s)
  expect not tab.is_visible(unreadable)
  tab.reload()
  expect not tab.is_visible(unreadable) and point(tab, 2) == "9.0 mm at 55°"
}

type Arrival = visit | link | other_tab

test "whatever is wrong with what's saved, and however she comes to it, she's told and it's kept" {
  set_time_limit(120s)
  good = json.encode(example(:hammer))
  rules_broken = [("hammer", "duck"), (":240", ":273"), (":32", ":0")].map(
    ((from, to)) => good.replace(from, to)
  )
  arrival = each(Arrival.all)
  saved_text: Text = each(rules_broken + ["", "null", "\{}", good[..good.size - 1], good])
  tab = open_still()
  tab.store(:local, "design", saved_text)
  match arrival {
    :visit => tab.reload()
    :link => tab.visit("/#{codec.base64_url(good)}")
    :other_tab => wait(1s)
  }

  expect tab.is_visible(unreadable) == (saved_text != good)
  expect tab.stored(:local, "design") == saved_text
  if arrival == :link and saved_text != good {
    tab.click("Open it")
    wait(1s)
    expect tab.stored(:local, "design") == good and not tab.is_visible(unreadable)
  }
}

test "nothing that leaves the design as it is touches what couldn't be read" {
  tab = open_still()
  tab.store(:local, "design", "damaged")
  tab.reload()
  pull(tab, (290.0, 0.5), (300.0, 0.5))
  tab.pointer_up()
  pull(tab, (55.0, 12.0), (65.0, 20.0))
  tab.press("escape")
  tab.pointer_up()
  tab.press("ctrl+z")
  enter(tab, "Height", "12")
  tab.type("Crank angle", "90")
  for button in ["Bird", "Copy link", "Cutting template", "Download SVG", "Close"] {
    tab.click(button)
  }

  expect tab.stored(:local, "design") == "damaged" and tab.is_visible(unreadable)
}

test "the report of damage isn't printed, and goes with the bird even if nothing can be saved" {
  tab = open_still()
  tab.store(:local, "design", "damaged")
  tab.reload()
  tab.click("Cutting template")
  expect tab.is_visible(unreadable)
  tab.set_printing(true)
  expect not tab.is_visible(unreadable)
  tab.set_printing(false)
  tab.click("Close")
  tab.set_storage_full(true)
  tab.click("Boat")
  wait(1s)
  expect point(tab, 2) == "16.0 mm at 60°" and not tab.is_visible(unreadable)
}

test "the page goes on working when nothing can be saved" {
  tab = open_still()
  tab.set_storage_full(true)
  enter(tab, "Height", "9")
  expect point(tab, 2) == "9.0 mm at 55°"
}
