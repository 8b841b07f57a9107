// Whether a click is under way. A button only gets one if it's still under the pointer when that's
// let go, so until then nothing should move it or cover it.
import browser

// These are the controls that only act on a click: a button, a label such as the switch's, and all
// that's in them. A number's field is left out even inside a label, since it acts as soon as it's
// pressed, as a slider or the graph does.
const needs_click = ":is(button, button *, label, label *):not([inputmode])"

pub var is_clicking = false

// A tap sends the mouse's events too, and it's those that move the focus.
task notice_press {
  window.on_mousedown(event => {
    @is_clicking = event.button == 0 and event.target_element?.matches(needs_click) == true
  })

  window.on_click(_ => @is_clicking = false)
}

// A press may end with no click. If there is one, it comes before the next frame.
task notice_release {
  run while @is_clicking

  await Window.wait_for(["mouseup", "dragend"])
  _ = await Window.next_frame()
  @is_clicking = false
}
