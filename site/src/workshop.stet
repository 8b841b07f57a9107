// The design that's being worked on, and all that follows from it.
import storage
import extra/undo
import widgets/dialog
import widgets/toasts
import ./design { Design, Plan, example }
import ./fields { Field }
import ./sizing
import ./study { Study, first_obstacle }

live saved = storage.slot("design", example(:bird), on.outside_change: forget_history())
var history = undo.History<Design>.new()

// During a drag, the page shows a draft, which is only kept if the drag ends well.
var draft: Design? = none

// What's being typed is kept here, so that any other change can finish it first. A browser only
// reports it once the focus has left, which on an iPhone may be long after the next press.
var typing: (Field, Text)? = none

pub live design = @draft else @saved.value
pub live is_unreadable = @saved.is_unreadable
pub live has_draft = @draft is not none
pub live can_undo = @history.can_undo()
pub live can_redo = @history.can_redo()

// The cam that's being worked on.
pub live selected: Size = 0
pub live plan = @design.cams[@selected]
pub live common = @design.common

live study = Study(@plan.cam(@common))
pub live cam = @study.cam
pub live outline = @cam.outline()
pub live findings = @study.findings
pub live suggestion = sizing.smallest_workable(@cam)
pub live offer = @study.offer

// The other cams are studied apart, so that a drag on this one doesn't work them out again.
live other_plans = @design.cams[..@selected] + @design.cams[@selected + 1..]
live other_studies = @other_plans.map(other => Study(other.cam(@common)))
pub live studies = @other_studies[..@selected] + [@study] + @other_studies[@selected..]
pub live obstacle = first_obstacle(@studies)

// A toast with a button goes when its task stops, so this one doesn't outlast the bird. A line in
// the page would move the graph as it went, perhaps in the middle of a drag.
task report_unreadable {
  // If a change couldn't be saved, the damage is still there but the bird isn't.
  run while @is_unreadable and @saved.value == example(:bird)

  message = "Your saved design couldn't be read, so this is the bird."
  _ = await toasts.show_with_button(message, "OK", kind: :warning, duration: 0s)
}

pub fn try_out(make_change: fn(edit Design)) {
  finish_typing()
  var changed = @design
  make_change(edit changed)
  @draft = changed
}

pub fn keep_draft() {
  changed = @draft.take() else return
  if changed == @saved.value { return }
  @history.record(@saved.value)
  @saved.set(changed)
}

pub fn drop_draft() { @draft = none }

pub fn change(make_change: fn(edit Design)) {
  try_out(make_change)
  keep_draft()
}

pub fn try_out_on_cam(make_change: fn(edit Plan)) {
  index = @selected
  try_out(it => make_change(edit it.cams[index]))
}

pub fn change_cam(make_change: fn(edit Plan)) {
  try_out_on_cam(make_change)
  keep_draft()
}

pub fn typed_in(field: Field) -> Text? {
  (typed_field, text) = try @typing
  if typed_field == field { text } else { none }
}

// Typing ends any drag, so that Escape can't take away the point that's being typed for.
pub fn type_in(field: Field, text: Str) {
  keep_draft()
  @typing = (field, text)
}

pub fn finish_typing() {
  (field, text) = @typing.take() else return
  number = field.parse(text) else {
    wanted = if field.takes_fractions() { "a number" } else { "a whole number" }
    toasts.show("{field.label()} has to be {wanted}, so it's been left as it was.")
    return
  }

  index = @selected
  change(it => field.set_in(edit it, index, number))
}

pub fn take_suggestion() {
  finish_typing()
  if @suggestion is some(base) { change_cam(it => it.base = base) }
}

// Only one design is saved, and Undo doesn't outlast the tab, so her own work isn't replaced
// unasked.
pub fn replace_design(other: Design, question: Str, accept: Str, must_ask: Bool = false) {
  finish_typing()
  if @design != other and (must_ask or @design != example(@plan.toy)) {
    detail = "It will replace the design that you've been working on."
    if not await dialog.confirm(question, detail: detail, accept: accept, decline: "Keep mine") {
      return
    }
  }

  change(it => it = other)
}

// In the middle of a drag, it's the drag that's undone.
pub fn go_back() {
  finish_typing()
  keep_draft()
  var earlier = copy @saved.value
  if @history.undo(edit earlier) { @saved.set(earlier) }
}

pub fn go_forward() {
  finish_typing()
  drop_draft()
  var later = copy @saved.value
  if @history.redo(edit later) { @saved.set(later) }
}

// Another tab has saved its design, which an Undo here would erase.
fn forget_history() {
  @typing = none
  drop_draft()
  @history.clear()
}
