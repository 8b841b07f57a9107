// The maker's laser or router. It's kept apart from the design, so links, Undo and the toys can't
// reach it.
import json { Json }
import storage
import widgets/toasts
import ./fields { Typing, parse_number }
import ./kerf { CutWidth }
import ./wording

pub const label = "Cut width"

data Cutter { cut_width: CutWidth = 0.0 }
Cutter is Json

live saved = storage.slot("cutter", Cutter {})

pub var typing: Typing? = none

pub live width = @saved.value.cut_width
pub live shown = kerf.written(@width)

pub fn type_in(typed: Typing) { @typing = typed }

// Returns false if what she typed is refused.
pub fn finish_typing() -> Bool {
  typed = @typing.take() else return true
  if typed.is_undone { return true }
  number = parse_number(typed.text) else {
    toasts.show(wording.not_taken(label, "a number"))
    return false
  }

  @saved.set(Cutter { cut_width: kerf.nearest_width(number) })
  true
}
