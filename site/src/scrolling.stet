// Keeps the page from sliding under the pointer, which would turn a level drag into one that
// changes a height. Four things would move it, and this file and scrolling.css see to them:
//
// - A page that gets shorter, as when its warnings go, is scrolled back to fill the window. So it
//   keeps their room.
// - A page that gets longer may gain a scroll bar. So there's always room for one.
// - The browser scrolls to keep its place on something below the warnings. That's off during a
//   drag.
// - The wheel and the keys scroll. During a drag, they're stopped or put back.
//
// The rest of the page only has to keep from moving the graph itself. So `shaping.focus_on` doesn't
// scroll to a dot that's held, and nothing above the graph changes its size in a drag.
import browser

// `is_held` says that a drag on the graph is under way.
pub view SteadyMain(is_held: Bool, children: view(), ...main) {
  var least_height = 0.0

  // From each press on, the page reaches at least to the window's foot. The spare room goes as she
  // scrolls up.
  task keep_room {
    window.on_pointerdown(_ => @least_height = height_needed(), capture: true)
    window.on_scroll(_ => @least_height = min(@least_height, height_needed()))
  }

  task hold_still {
    run while is_held

    (left, top) = (window.scroll_x, window.scroll_y)
    window.on_scroll(_ => window.scroll_to(left, top))

    // Being scrolled back at each turn of the wheel would make it shake.
    window.on_wheel(event => event.prevent_default(), passive: false)
  }

  <main class="steady" class.held={is_held} style.--least-height="{@least_height}px" ...>
    children()
  </main>
}

fn height_needed() -> F64 {
  if window.scroll_y > 0.0 { window.scroll_y + F64(window.inner_height) } else { 0.0 }
}
