// Keeps the page from sliding under the pointer.
import browser

// A page that gets shorter, as when its warnings go, is scrolled back to fill the window. So from
// each press on, it reaches at least to the window's foot. The spare room goes as she scrolls up.
pub var least_height = 0.0

task keep_room {
  window.on_pointerdown(_ => @least_height = height_needed(), capture: true)
  window.on_scroll(_ => @least_height = min(@least_height, height_needed()))
}

fn height_needed() -> F64 {
  if window.scroll_y > 0.0 { window.scroll_y + F64(window.inner_height) } else { 0.0 }
}

// Holds the page where it is, for as long as the task that calls this.
pub fn hold_still() {
  (left, top) = (window.scroll_x, window.scroll_y)
  window.on_scroll(_ => window.scroll_to(left, top))

  // Being scrolled back at each turn of the wheel would make it shake.
  window.on_wheel(event => event.prevent_default(), passive: false)
}
