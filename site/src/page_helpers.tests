import json
import test_tabs { BrowserTab, css, open_blank_tab }
import ./design { Design }
import ./fields { Setting }

// Opens the page with its motor off, as someone who prefers less motion would find it.
pub fn open_still(address: Str = "/") -> BrowserTab {
  tab = open_blank_tab()
  tab.set_reduced_motion(true)
  tab.visit(address)
  tab
}

// Opens the page as it would be if `design` had been saved there.
pub fn open_with(design: Design) -> BrowserTab {
  tab = open_blank_tab()
  tab.set_reduced_motion(true)
  tab.store(:local, "design", json.encode(design))
  tab.visit("/")
  tab
}

pub fn open_template(design: Design) -> BrowserTab {
  tab = open_with(design)
  tab.click("Cutting template")
  tab
}

// Presses Download SVG, and gives the latest file.
pub fn downloaded(tab: BrowserTab) -> Text {
  tab.click("Download SVG")
  tab.downloads().last()?.text() else panic("nothing was downloaded")
}

// Presses Copy link, and gives the address to visit.
pub fn copied_link(tab: BrowserTab) -> Text {
  tab.click("Copy link")
  link = tab.copied() else panic("nothing was copied")
  "/#{link.cut('#').1 else panic("it has no design")}"
}

pub fn number_in(tab: BrowserTab, selector: Str, attribute: Str) -> F64 {
  tab.attribute(css(selector), attribute)?.to_float() else panic("that isn't a number")
}

// The points of a path that's written as "M x,y x,y …".
pub fn points_in(path: Str) -> List<(F64, F64)> {
  path.words().list().filter_map(word => {
    (x, y) = word.cut(',')
    (try x.to_float(), try (try y).to_float())
  })
}

pub fn drawn_points(tab: BrowserTab, selector: Str) -> List<(F64, F64)> {
  points_in(tab.attribute(css(selector), "d") else panic("that isn't a path"))
}

// Where an angle and a height are on the graph, in pixels.
pub fn on_graph(tab: BrowserTab, degrees: F64, millimeters: F64) -> (F64, F64) {
  box = tab.bounding_box(css(".plot"))
  (box.width * degrees / 360.0, box.height * (1.0 - millimeters / 30.0))
}

pub fn point_to(tab: BrowserTab, degrees: F64, millimeters: F64) {
  (x, y) = on_graph(tab, degrees, millimeters)
  tab.point_at(css(".plot"), x, y)
}

// Presses at one place on the graph and moves to another, without letting go.
pub fn pull(tab: BrowserTab, from: (F64, F64), to: (F64, F64)) {
  point_to(tab, from.0, from.1)
  tab.pointer_down()
  point_to(tab, to.0, to.1)
}

// What a point's label says of it, such as "12.0 mm at 55°". Points are numbered from 1.
pub fn point(tab: BrowserTab, number: Int) -> Text {
  tab.name_of(css("#point-{number - 1}")).replace("Point {number}: ", "")
}

pub fn point_count(tab: BrowserTab) -> Int { tab.count(css("button.dot")) }

pub fn dots(tab: BrowserTab) -> List<Text> {
  List.filled_by(point_count(tab), i => point(tab, i + 1))
}

// The number in each setting's field, which has to be the one on its slider too.
pub fn settings_shown(tab: BrowserTab) -> List<Text> {
  Setting.all.map(setting => {
    number = tab.value(setting.label)
    expect tab.value("{setting.label} slider") == number
    number
  })
}

pub fn verdict(tab: BrowserTab) -> List<Text> { tab.texts(css(".verdict p > *")) }

pub fn enter(tab: BrowserTab, field: Str, text: Str) {
  tab.type(field, text)
  tab.press("enter")
}

pub fn select_cam(tab: BrowserTab, number: Int) { tab.click(css("[role=tab]:nth-child({number})")) }

pub fn cam_tabs(tab: BrowserTab) -> List<Text> { tab.texts(css("[role=tab]")) }

// The number of the cam whose tab is selected.
pub fn selected_cam(tab: BrowserTab) -> Int {
  words = tab.texts(css("[role=tab][aria-selected=true]"))[0].words().list()
  words[1].to_int() else panic("that isn't a number")
}

pub fn saved_design(tab: BrowserTab) -> Design {
  json.decode<Design>(tab.stored(:local, "design") else panic("nothing was saved"))
}

// The middle of an element, in pixels from the window's top left corner.
pub fn middle_of(tab: BrowserTab, target: Str) -> (F64, F64) {
  box = tab.bounding_box(target)
  (box.x + box.width / 2.0, box.y + box.height / 2.0)
}

// A hand goes to a place in the window, and doesn't follow the page if that moves.
pub type Hand = mouse | finger

pub fn Hand.press(self, tab: BrowserTab, x: F64, y: F64) {
  page = tab.bounding_box(css("html"))
  match self {
    :mouse => {
      tab.point_at(css("html"), x - page.x, y - page.y)
      tab.pointer_down()
    }
    :finger => tab.finger_down(css("html"), x - page.x, y - page.y)
  }
}

pub fn Hand.move(self, tab: BrowserTab, x: F64, y: F64) {
  page = tab.bounding_box(css("html"))
  match self {
    :mouse => tab.point_at(css("html"), x - page.x, y - page.y)
    :finger => tab.finger_move(css("html"), x - page.x, y - page.y)
  }
}

pub fn Hand.lift(self, tab: BrowserTab) {
  match self {
    :mouse => tab.pointer_up()
    :finger => tab.finger_up()
  }
}

pub fn scroll_to_bottom(tab: BrowserTab) { tab.scroll_by(css("html"), 0.0, 5000.0) }
