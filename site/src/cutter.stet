// The maker's laser or router. It's kept apart from the design, so links, Undo and the toys can't
// reach it.
import json { Json }
import storage
import ./kerf { CutWidth }

data Cutter { cut_width: CutWidth = 0.0 }
Cutter is Json

live saved = storage.slot("cutter", Cutter {})

pub live width = @saved.value.cut_width

pub fn set_width(millimeters: F64) {
  @saved.set(Cutter { cut_width: kerf.nearest_width(millimeters) })
}
