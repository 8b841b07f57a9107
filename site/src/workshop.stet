// The design that's being worked on, and all that follows from it.
import widgets/dialog
import widgets/toasts
import ./design { Design, Plan, Toy, example }
import ./draft
import ./fields { Field, Typing }
import ./history
import ./sizing
import ./study { Study, first_obstacle }
import ./wording

var chosen: Size = 0

// What's being typed is kept here, so that any other change can finish it first. A browser only
// reports it once the focus has left, which on an iPhone may be long after the next press.
var typing: (Field, Typing)? = none

pub live design = draft.shown

// The chosen cam may have gone since, as when another tab removes it.
pub live selected: Size = min(@chosen, @design.cams.size - 1)
pub live plan = @design.cams[@selected]
pub live common = @design.common

live study = Study(@plan.cam(@common))
pub live cam = @study.cam
pub live outline = @cam.outline()
pub live findings = @study.findings
pub live suggestion = sizing.smallest_workable(@cam)
pub live offer = @study.offer

// The other cams are studied apart, so that a drag on this one doesn't work them out again.
live other_plans = @design.cams[..@selected] + @design.cams[@selected + 1..]
live other_studies = @other_plans.map(other => Study(other.cam(@common)))
pub live studies = @other_studies[..@selected] + [@study] + @other_studies[@selected..]
pub live obstacle = first_obstacle(@studies)

pub fn try_out(make_change: fn(edit Design)) {
  finish_typing()
  var changed = @design
  make_change(edit changed)
  draft.show(changed)
}

pub fn change(make_change: fn(edit Design)) {
  try_out(make_change)
  draft.keep()
}

pub fn try_out_on_cam(make_change: fn(edit Plan)) {
  index = @selected
  try_out(it => make_change(edit it.cams[index]))
}

pub fn change_cam(make_change: fn(edit Plan)) {
  try_out_on_cam(make_change)
  draft.keep()
}

// What's being typed or dragged belongs to the cam that was selected as it began.
fn finish_editing() {
  finish_typing()
  draft.keep()
}

pub fn select(index: Size) {
  finish_editing()
  @chosen = min(index, @design.cams.size - 1)
}

pub fn add_cam() {
  finish_editing()
  if not @design.has_room() { return }
  index = @selected
  change(it => it.add_copy(index))
  select(@design.cams.size - 1)
}

pub fn remove_cam() {
  finish_editing()
  if not @design.has_several() { return }

  // Among cams that are alike, comparing the designs wouldn't show which one went.
  index = @selected
  var fewer = copy @design
  fewer.remove(index)
  history.record(fewer, index)
  select(index)
}

pub fn typed_in(field: Field) -> Typing? {
  (typed_field, typed) = try @typing
  if typed_field == field { typed } else { none }
}

// Typing ends any drag, so that Escape can't take away the point that's being typed for.
pub fn type_in(field: Field, typed: Typing) {
  draft.keep()
  @typing = (field, typed)
}

pub fn finish_typing() {
  (field, typed) = @typing.take() else return
  if typed.is_undone { return }
  number = field.parse(typed.text) else {
    wanted = if field.takes_fractions() { "a number" } else { "a whole number" }
    toasts.show(wording.not_taken(field.label(), wanted))
    return
  }

  index = @selected
  change(it => field.set_in(edit it, index, number))
}

pub fn take_suggestion() {
  finish_typing()
  if @suggestion is some(base) { change_cam(it => it.base = base) }
}

// Only one design is saved, and Undo doesn't outlast the tab, so her own work isn't replaced
// unasked.
pub fn replace_design(other: Design, question: Str, accept: Str, must_ask: Bool = false) {
  finish_typing()
  if @design != other and (must_ask or @design != example(@plan.toy)) {
    detail = "It will replace the design that you've been working on."
    if not await may_replace(question, detail, accept) { return }
  }

  change(it => it = other)
  select(0)
}

pub fn start_from(toy: Toy) {
  finish_typing()
  question = "Start again from the {toy.name}?"
  if not @design.has_several() {
    return await replace_design(example(toy), question, "Start again")
  }

  (index, asked_about) = (@selected, copy @plan)
  if @plan != @plan.with_toy(@plan.toy) {
    detail = "It will replace the figure, motion, roller and base radius of cam {index + 1}."
    if not await may_replace(question, detail, "Start again") { return }
  }

  // Another tab may have changed the cams while she was being asked.
  if @selected == index and @plan == asked_about { change_cam(it => it = it.with_toy(toy)) }
}

fn may_replace(question: Str, detail: Str, accept: Str) -> Bool {
  await dialog.confirm(question, detail: detail, accept: accept, decline: "Keep mine")
}

// In the middle of a drag, it's the drag that's undone.
pub fn go_back() {
  finish_editing()
  if history.go_back() is some(undone) { select(undone.cam else @selected) }
}

pub fn go_forward() {
  finish_typing()
  draft.discard()
  if history.go_forward() is some(redone) { select(redone.cam else @selected) }
}

// Another tab has saved its design, which an Undo here would erase.
pub fn forget_edits() {
  @typing = none
  draft.discard()
  history.clear()
}
