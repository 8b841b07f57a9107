// The design that's being worked on, and all that follows from it.
import widgets/toasts
import ./design { Design, Plan }
import ./draft
import ./fields { Field, Typing }
import ./history
import ./wording

var chosen: Size = 0

// What's being typed is kept here, so that any other change can finish it first. A browser only
// reports it once the focus has left, which on an iPhone may be long after the next press.
var typing: (Field, Typing)? = none

pub live design = draft.shown

// The chosen cam may have gone since, as when another tab removes it.
pub live selected: Size = min(@chosen, @design.cams.size - 1)
pub live plan = @design.cams[@selected]
pub live common = @design.common

pub fn try_out(make_change: fn(edit Design)) {
  finish_typing()
  var changed = @design
  make_change(edit changed)
  draft.show(changed)
}

pub fn change(make_change: fn(edit Design)) {
  try_out(make_change)
  draft.keep()
}

pub fn try_out_on_cam(make_change: fn(edit Plan)) {
  index = @selected
  try_out(it => make_change(edit it.cams[index]))
}

pub fn change_cam(make_change: fn(edit Plan)) {
  try_out_on_cam(make_change)
  draft.keep()
}

// What's being typed or dragged belongs to the cam that was selected as it began.
fn finish_editing() {
  finish_typing()
  draft.keep()
}

pub fn select(index: Size) {
  finish_editing()
  @chosen = min(index, @design.cams.size - 1)
}

pub fn add_cam() {
  finish_editing()
  if not @design.has_room() { return }
  index = @selected
  change(it => it.add_copy(index))
  select(@design.cams.size - 1)
}

pub fn remove_cam() {
  finish_editing()
  if not @design.has_several() { return }

  // Among cams that are alike, comparing the designs wouldn't show which one went.
  index = @selected
  var fewer = copy @design
  fewer.remove(index)
  history.record(fewer, index)
  select(index)
}

pub fn typed_in(field: Field) -> Typing? {
  (typed_field, typed) = try @typing
  if typed_field == field { typed } else { none }
}

// Typing ends any drag, so that Escape can't take away the point that's being typed for.
pub fn type_in(field: Field, typed: Typing) {
  draft.keep()
  @typing = (field, typed)
}

pub fn finish_typing() {
  (field, typed) = @typing.take() else return
  if typed.is_undone { return }
  number = field.parse(typed.text) else {
    wanted = if field.takes_fractions() { "a number" } else { "a whole number" }
    toasts.show(wording.not_taken(field.label(), wanted))
    return
  }

  index = @selected
  change(it => field.set_in(edit it, index, number))
}

// In the middle of a drag, it's the drag that's undone.
pub fn go_back() {
  finish_editing()
  if history.go_back() is some(undone) { select(undone.cam else @selected) }
}

pub fn go_forward() {
  finish_typing()
  draft.discard()
  if history.go_forward() is some(redone) { select(redone.cam else @selected) }
}

// Another tab has saved its design, which an Undo here would erase.
pub fn forget_edits() {
  @typing = none
  draft.discard()
  history.clear()
}
