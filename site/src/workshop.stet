// The design that's being worked on, and all that follows from it.
import storage
import extra/undo
import widgets/dialog
import ./checks
import ./design { Design, example }
import ./sizing
import ./template

live saved = storage.slot("design", example(:bird), on.outside_change: forget_history())
var history = undo.History<Design>.new()

// During a drag, the page shows a draft, which is only kept if the drag ends well.
var draft: Design? = none

pub live design = @draft else @saved.value
pub live has_draft = @draft is not none
pub live can_undo = @history.can_undo()
pub live can_redo = @history.can_redo()

pub live cam = @design.cam()
pub live outline = @cam.outline()
pub live findings = checks.inspect(@cam)
pub live failures = checks.failures(@findings)
pub live suggestion = sizing.smallest_workable(@cam)
pub live offer = template.offer(@cam)

pub fn try_out(make_change: fn(edit Design)) {
  var changed = @design
  make_change(edit changed)
  @draft = changed
}

pub fn keep_draft() {
  changed = @draft.take() else return
  if changed == @saved.value { return }
  @history.record(@saved.value)
  @saved.set(changed)
}

pub fn drop_draft() { @draft = none }

pub fn change(make_change: fn(edit Design)) {
  try_out(make_change)
  keep_draft()
}

// Only one design is saved, and Undo doesn't outlast the tab, so her own work isn't replaced
// unasked.
pub fn replace_design(other: Design, question: Str, accept: Str) {
  if @design != other and @design != example(@design.toy) {
    detail = "It will replace the design that you've been working on."
    if not await dialog.confirm(question, detail: detail, accept: accept, decline: "Keep mine") {
      return
    }
  }

  change(it => it = other)
}

// In the middle of a drag, it's the drag that's undone.
pub fn go_back() {
  keep_draft()
  var earlier = copy @saved.value
  if @history.undo(edit earlier) { @saved.set(earlier) }
}

pub fn go_forward() {
  drop_draft()
  var later = copy @saved.value
  if @history.redo(edit later) { @saved.set(later) }
}

// Another tab has saved its design, which an Undo here would erase.
fn forget_history() {
  drop_draft()
  @history.clear()
}
