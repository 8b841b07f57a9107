// The design that's being worked on, its selected cam, and the ways to change them. Each of those
// first finishes any typing, so a change's closure sees the number that she has just typed.
import ./design { Design, Plan }
import ./draft
import ./history
import ./typing

var chosen: Size = 0

pub live design = draft.shown

// The chosen cam may have gone since, as when another tab removes it.
pub live selected: Size = min(@chosen, @design.cams.size - 1)
pub live plan = @design.cams[@selected]
pub live common = @design.common

// Shows a change as a draft, for a drag to keep or discard when it ends.
pub fn try_out(make_change: fn(edit Design)) {
  typing.finish_for_design()
  draft.alter(make_change)
}

pub fn change(make_change: fn(edit Design)) {
  try_out(make_change)
  draft.keep()
}

pub fn try_out_on_cam(make_change: fn(edit Plan)) {
  index = @selected
  try_out(it => make_change(edit it.cams[index]))
}

pub fn change_cam(make_change: fn(edit Plan)) {
  try_out_on_cam(make_change)
  draft.keep()
}

// What's being typed or dragged belongs to the cam that was selected as it began.
fn finish_editing() {
  typing.finish_for_design()
  draft.keep()
}

pub fn select(index: Size) {
  finish_editing()
  @chosen = min(index, @design.cams.size - 1)
}

pub fn add_cam() {
  finish_editing()
  if not @design.has_room() { return }
  index = @selected
  change(it => it.add_copy(index))
  select(@design.cams.size - 1)
}

pub fn remove_cam() {
  finish_editing()
  if not @design.has_several() { return }

  // Among cams that are alike, comparing the designs wouldn't show which one went.
  index = @selected
  var fewer = copy @design
  fewer.remove(index)
  history.record(fewer, index)
  select(index)
}

// In the middle of a drag, it's the drag that's undone.
pub fn go_back() {
  finish_editing()
  if history.go_back() is some(undone) { select(undone.cam else @selected) }
}

// In the middle of a drag, the drag is dropped, since keeping it would leave nothing to redo.
pub fn go_forward() {
  draft.discard()
  finish_editing()
  if history.go_forward() is some(redone) { select(redone.cam else @selected) }
}

// Another tab has saved its design, which an Undo here would erase.
pub fn forget_edits() {
  typing.discard_for_design()
  draft.discard()
  history.clear()
}
