import test_tabs { BrowserTab, css, open_blank_tab }

// Opens the page with its motor off, as someone who prefers less motion would find it.
pub fn open_still(address: Str = "/") -> BrowserTab {
  tab = open_blank_tab()
  tab.set_reduced_motion(true)
  tab.visit(address)
  tab
}

pub fn number_in(tab: BrowserTab, selector: Str, attribute: Str) -> F64 {
  tab.attribute(css(selector), attribute)?.to_float() else panic("that isn't a number")
}

// The points of a path that's written as "M x,y x,y …".
pub fn points_in(path: Str) -> List<(F64, F64)> {
  path.words().list().filter_map(word => {
    (x, y) = word.cut(',')
    (try x.to_float(), try (try y).to_float())
  })
}

pub fn drawn_points(tab: BrowserTab, selector: Str) -> List<(F64, F64)> {
  points_in(tab.attribute(css(selector), "d") else panic("that isn't a path"))
}
