// Typing that's finished by a press, and the press that finishes it.
import test_tabs { BrowserTab, css, role, wait }
import ./helpers { several }
import ./page_helpers {
  Hand, cam_tabs, dots, enter, middle_of, open_still, open_with, point, point_count, pull,
  saved_design, scroll_to_bottom,
}

with test_tabs

type Move = drag | slide | add_pause | undo | use_suggestion | start_again | copy_link

// `fire_event` presses a button without giving it the focus, as a tap does on an iPhone.
fn make(tab: BrowserTab, move: Move) {
  match move {
    :drag => {
      pull(tab, (165.0, 12.0), (180.0, 20.0))
      tab.pointer_up()
    }
    :slide => tab.type("Axle diameter slider", "4")
    :add_pause => tab.fire_event("Add pause", "click")
    :undo => tab.fire_event("Undo", "click")
    :use_suggestion => tab.fire_event(css(".verdict button"), "click")
    :start_again => tab.fire_event("Rabbit", "click")
    :copy_link => tab.fire_event("Copy link", "click")
  }
}

test "whatever she does after typing a number, it's as if she had pressed Enter first" {
  set_time_limit(120s)
  (field, text) =
    each(("Angle", "70"), ("Height", "9"), ("Base radius", "35"), ("Roller diameter", "9"))
  move = each(Move.all)
  tab = open_still()
  outcomes = [true, false].map(presses_enter => {
    tab.store(:local, "design", none)
    tab.reload()
    tab.click("Add pause")
    tab.type(field, text)
    if presses_enter { tab.press("enter") }
    make(tab, move)
    (tab.stored(:local, "design"), tab.copied())
  })

  expect outcomes[1] == outcomes[0]
}

test "a height that's still being typed goes to its own point when another is pressed" {
  tab = open_still()
  tab.type("Height", "9")
  pull(tab, (165.0, 12.0), (165.0, 12.0))
  tab.pointer_up()
  expect point(tab, 2) == "9.0 mm at 55°" and point(tab, 4) == "12.0 mm at 165°"
  tab.type("Height", "8,5")
  tab.tap(css("#point-1"))
  expect point(tab, 2) == "9.0 mm at 55°" and point(tab, 4) == "8.5 mm at 165°"
  expect tab.value("Height") == "9.0"
}

test "a half-typed height is finished by a button that doesn't take the focus, as on an iPhone" {
  tab = open_still()
  tab.type("Height", "9")
  tab.fire_event("Add pause", "click")
  expect point(tab, 2) == "9.0 mm at 55°" and point(tab, 3) == "9.0 mm at 82°"
}

test "a dot can be dragged straight after a size has been typed" {
  tab = open_still()
  tab.type("Base radius", "30")
  pull(tab, (165.0, 12.0), (180.0, 20.0))
  tab.pointer_up()
  expect point(tab, 4) == "20.0 mm at 180°" and tab.value("Base radius") == "30"
}

test "a half-typed height doesn't go to another point when Undo takes its own away" {
  tab = open_still()
  tab.click("Add pause")
  tab.type("Height", "20")
  tab.fire_event("Undo", "click")
  tab.focus("Copy link")
  expect point(tab, 3) == "12.0 mm at 82°" and point(tab, 4) == "0.0 mm at 110°"
}

test "a number that's still being typed goes to its own cam, whatever is pressed next" {
  tab = open_with(several([(:bird, 0), (:boat, 0)]))
  tab.type("Delay", "70")
  target = each(
    css("[role=tab]:last-child"),
    css(".buttons > :first-child"),
    css(".buttons > :last-child"),
  )
  tab.fire_event(target, "click")
  tab.focus("Copy link")
  if cam_tabs(tab).size == 1 { tab.click("Undo") }
  expect saved_design(tab).cams[..2] == several([(:bird, 70), (:boat, 0)]).cams
}

// Presses where the target is now, and lets go there.
fn aim_at(tab: BrowserTab, hand: Hand, target: Str) {
  (x, y) = middle_of(tab, target)
  hand.press(tab, x, y)
  hand.lift(tab)
}

test "a press on the switch isn't lost as a typed size takes effect" {
  tab = open_still()
  (width, height, base) = each((1024, 768, 18), (390, 800, 30))
  tab.resize(width, height)
  tab.type("Base radius", "{base}")
  scroll_to_bottom(tab)
  aim_at(tab, each(Hand.all), "Only cranked forward")
  expect tab.value("Base radius") == "{base}" and tab.is_checked("Only cranked forward")
  expect saved_design(tab).cams[0].base == base and saved_design(tab).common.is_one_way
}

type Control = switch | check | toy | slider | field

fn Control.target(self) -> Text {
  match self {
    :switch => css(".one-way small")
    :check => css("li.check-peak button")
    :toy => "Hammer"
    :slider => "Slope limit slider"
    :field => "Axle diameter"
  }
}

fn Control.was_reached(self, tab: BrowserTab) -> Bool {
  match self {
    :switch => tab.is_checked("Only cranked forward")
    :check => tab.value("Crank angle") != "0"
    :toy => tab.is_visible("Start again from the hammer?")
    :slider => tab.value("Slope limit") == "30"
    :field => tab.is_focused("Axle diameter")
  }
}

test "whatever her typing moves or covers, the next press reaches just the control she aimed at" {
  set_time_limit(120s)
  tab = open_still()
  (width, height, hand) = each((1024, 768, Hand.mouse), (390, 800, Hand.finger))
  tab.resize(width, height)
  enter(tab, "Slope limit", "20")

  // These bring more warnings, clear them all, and bring a message at the foot of the window.
  (typed, base) = each(("5", 5), ("60", 60), ("big", 22))
  tab.type("Base radius", typed)
  control = each(Control.all)
  tab.scroll_by(css("html"), 0.0, middle_of(tab, control.target()).1 - F64(height - 40))
  aim_at(tab, hand, control.target())
  expect Control.all.filter(it => it.was_reached(tab)) == [control]
  expect saved_design(tab).cams[0].base == base
}

test "a press reaches a button that's only enabled by what she has just typed" {
  tab = open_still()
  (width, height) = each((1280, 850), (820, 1300))
  tab.resize(width, height)
  enter(tab, "Base radius", "2")
  tab.scroll_by(css("html"), 0.0, 25.0)
  tab.type("Base radius", "30")
  aim_at(tab, each(Hand.all), "Cutting template")
  expect tab.has_text(role(:dialog), "Base radius 30 mm")
}

test "a press on the graph holds what she saw there, though her typing then moves it" {
  tab = open_still()
  (field, typed, degrees, millimeters, number, raised) = each(
    ("Delay", "90", 55.0, 12.0, 2, "15.0 mm at 145°"),
    ("Delay", "180", 290.0, 0.5, 5, "3.0 mm at 40°"),
    ("Angle", "90", 55.0, 12.0, 2, "15.0 mm at 90°"),
    ("Height", "20", 55.0, 12.0, 2, "23.0 mm at 55°"),
  )
  tab.type(field, typed)
  pull(tab, (degrees, millimeters), (degrees, millimeters + 3.0))
  tab.pointer_up()
  expect point_count(tab) == 5 and point(tab, number) == raised
}

test "a press that slides off its button still finishes her typing" {
  tab = open_still()
  tab.type("Base radius", "30")
  tab.hover("Copy link")
  tab.pointer_down()
  (x, y) = middle_of(tab, each("Redo", css("h1")))
  Hand.mouse.move(tab, x, y)
  tab.pointer_up()
  wait(50ms)
  expect saved_design(tab).cams[0].base == 30 and tab.copied() is none
}

test "a press on a pause that her typing then slopes adds a dot, as a step of its own" {
  tab = open_still()
  tab.click(css("#point-4"))
  tab.type("Height", "3")
  pull(tab, (290.0, 0.4), (290.0, 0.4))
  tab.pointer_up()
  expect dots(tab)[4..] == ["3.0 mm at 220°", "0.0 mm at 290°"]
  tab.click("Undo")
  expect dots(tab)[4..] == ["3.0 mm at 220°"]
  tab.click("Undo")
  expect dots(tab)[4..] == ["0.0 mm at 220°"]
}
