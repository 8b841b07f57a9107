// The number that's being typed, until it takes effect. It's kept here, and not in its field, since
// a browser only reports it once the focus has left, which on an iPhone may be long after the next
// press.
//
// Whatever is pressed next has to act as if she had pressed Enter first. The workshop sees to that
// whenever it's asked for a change, and only then runs the change's closure. So an action calls
// `finish_for_design` itself just when it uses the design outside such a closure: to copy a link,
// to open the template, to decide whether to ask a question, or to begin a drag on the graph.
import widgets/toasts
import ./cutter
import ./draft
import ./fields { Field }
import ./wording
import ./workshop

// Once it's undone it never takes effect, unless it's redone.
pub data Typed { field: Field, text: Text, is_undone: Bool = false }

var unfinished: Typed? = none

// The cut's width is the machine's, so nothing that happens to the design reaches its typing.
live is_for_design = @unfinished is some(typed) and typed.field != :cut_width

pub fn typed_in(field: Field) -> Typed? {
  if @unfinished?.field == field { @unfinished } else { none }
}

pub fn set(take typed: Typed) {
  @unfinished = typed

  // This ends any drag, so that Escape can't take away the point that's being typed for.
  if @is_for_design { draft.keep() }
}

// Returns false if what she typed is refused.
pub fn finish() -> Bool {
  Typed { field, text, is_undone } = @unfinished.take() else return true
  if is_undone { return true }
  number = field.parse(text) else {
    wanted = if field.takes_fractions() { "a number" } else { "a whole number" }
    toasts.show(wording.not_taken(field.label(), wanted))
    return false
  }

  if field == :cut_width {
    cutter.set_width(number)
  } else {
    draft.alter(it => field.set_in(edit it, workshop.selected, number))
    draft.keep()
  }

  true
}

pub fn finish_for_design() {
  if @is_for_design { _ = finish() }
}

pub fn discard_for_design() {
  if @is_for_design { @unfinished = none }
}
