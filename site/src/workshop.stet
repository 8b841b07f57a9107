// The design that's being worked on, and all that follows from it.
import ./checks
import ./design { Design, example }
import ./sizing
import ./template

var kept = example(:bird)

// During a drag, the page shows a draft, which is only kept if the drag ends well.
var draft: Design? = none

pub live design = @draft else @kept
pub live has_draft = @draft is not none

pub live cam = @design.cam()
pub live outline = @cam.outline()
pub live findings = checks.inspect(@cam)
pub live suggestion = sizing.smallest_workable(@cam)
pub live offer = template.offer(@cam)

pub fn try_out(make_change: fn(edit Design)) {
  var changed = @design
  make_change(edit changed)
  @draft = changed
}

pub fn keep_draft() { @kept = @draft.take() else return }
pub fn drop_draft() { @draft = none }

pub fn change(make_change: fn(edit Design)) {
  try_out(make_change)
  keep_draft()
}
