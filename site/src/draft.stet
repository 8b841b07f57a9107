// While a dot or a slider is dragged, the page shows a draft in place of the saved design. It's
// only saved if the drag ends well, so a whole drag is one change to undo.
import ./design { Design }
import ./history
import ./saving

var current: Design? = none

// A draft can end while the pointer is still down, as on Escape, and a slider may then begin
// another. So drafts are numbered, and a drag on the graph only goes on while the draft has the
// number that it began with.
var latest_number = 0
pub live number: Int? = if @current is none { none } else { @latest_number }

pub live shown = @current else saving.saved

// Actions go through the workshop, which finishes any typing first.
pub fn alter(make_change: fn(edit Design)) {
  var changed = @shown
  make_change(edit changed)
  if @current is none { @latest_number += 1 }
  @current = changed
}

pub fn keep() {
  changed = @current.take() else return
  if changed != saving.saved {
    history.record(changed, saving.saved.first_difference(changed))
  }
}

pub fn discard() { @current = none }
